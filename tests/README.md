# Tests
The .tests files here are those that `stet test` runs on the package as a whole. Each begins by saying
what it covers, and helpers/ has what they share. A module's own tests are beside it.

The scripts that try the package at full size are in ../test/. One of them builds long_run.stet.
