# stackdepth

Bounds each task's stack use from its machine code. See SPEC.md.
