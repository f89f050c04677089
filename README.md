# rides

Offers each village ride to one volunteer driver after another.
