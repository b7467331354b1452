# anyfloat
Binary floating-point numbers with as many bits as you choose. SPEC.md describes the package, and NOTES.md has its rules.
