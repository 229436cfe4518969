# electrons
A lossless coder for nearly empty electron microscope exposures. SPEC.md says what it's for.
