# Many Classrooms on One Line

A TCP server that paces several lesson videos through one fixed link. SPEC.md says what it's for.
