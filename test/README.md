# Scripts
Stet gives test/ and tests/ different jobs. Each file here is a script that tries the package at full
size, and only `stet test --scripts` runs them. The ordinary tests are in ../tests/.
