# logring

Keeps a group of data loggers alive on Linux without a supervisor. SPEC.md has the brief.
