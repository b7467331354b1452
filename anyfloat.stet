// Binary floating-point numbers with as many bits as you choose.

pub module
