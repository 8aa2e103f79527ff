# strides

Recovers nested loops and strides from an address trace. SPEC.md says what it will do.
