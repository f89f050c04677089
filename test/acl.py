#!/usr/bin/env python3
# A folder's default ACL takes the place of the umask. Checks that the built program still shares its
# files with the group and nobody else.
import errno, os, struct, subprocess, sys


# As `setfacl -d -m u::rwx,g::rwx,o::OTHERS` does.
def set_default_acl(folder, others):
    version, no_id = 2, 0xFFFFFFFF
    entries = [struct.pack("<HHI", tag, bits, no_id) for tag, bits in [(0x01, 7), (0x04, 7), (0x20, others)]]
    try:
        os.setxattr(folder, "system.posix_acl_default", struct.pack("<I", version) + b"".join(entries))
    except OSError as error:
        if error.errno != errno.EOPNOTSUPP:
            raise
        with open(os.environ["SKIP_FILE"], "w") as file:
            file.write("this file system has no ACLs")
        sys.exit(0)


def run(command):
    subprocess.run([os.environ["PROGRAM"], *command.split()], check=True, timeout=50,
                   stdout=subprocess.DEVNULL)


os.mkdir("village")
set_default_acl("village", 5)
os.environ["RIDES_DIR"] = "village"
run("init")
mode = os.stat("village/scheme.json").st_mode & 0o777
assert mode == 0o660, oct(mode)
