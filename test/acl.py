#!/usr/bin/env python3
# A folder's default ACL takes the place of the umask. Checks that the built program still shares its
# files with the group and nobody else.
import errno, itertools, os, pathlib, struct, subprocess, sys


# As `setfacl -d -m u::rwx,g::rwx,o::OTHERS` does.
def set_default_acl(folder, others):
    version, no_id = 2, 0xFFFFFFFF
    entries = [struct.pack("<HHI", tag, bits, no_id) for tag, bits in [(0x01, 7), (0x04, 7), (0x20, others)]]
    try:
        os.setxattr(folder, "system.posix_acl_default", struct.pack("<I", version) + b"".join(entries))
    except OSError as error:
        if error.errno != errno.EOPNOTSUPP:
            raise
        with open(os.environ["SKIP_FILE"], "w") as file:
            file.write("this file system has no ACLs")
        sys.exit(0)


def run(command):
    subprocess.run([os.environ["PROGRAM"], *command.split()], check=True, timeout=50,
                   stdout=subprocess.DEVNULL)


# The scheme is in the shared folder itself, or in folders that `init` makes below it.
for others, umask, below in itertools.product(range(8), [0o000, 0o077], ["", "new/village"]):
    shared = pathlib.Path(f"shared-{others}-{umask:03o}-{len(below)}")
    shared.mkdir()
    shared.chmod(0o2775)
    set_default_acl(shared, others)
    os.umask(umask)
    village = shared / below
    os.environ["RIDES_DIR"] = str(village)
    run("init")
    run("add-driver ann --phone 01 --seats 3")
    run("free ann 2999-01-08 09:00-17:00")
    run("request 2999-01-08 10:00-11:00 --passenger Jago --phone 07 --from Zennor --to Truro")
    run("accept 1 ann")

    assert len(list(village.rglob("*.txt"))) == 2
    for made in village.rglob("*"):
        mode = made.stat().st_mode & 0o7777
        assert mode == (0o2770 if made.is_dir() else 0o660), f"{made} has mode {mode:o}"
