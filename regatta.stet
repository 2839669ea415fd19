// An arena for byte-programmed model sailboats.

pub module
