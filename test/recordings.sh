#!/bin/sh
# Runs the benchmark's two runs at full size. The checksums cover the saved model and every
# packet, and are those of the package's first version, so its data still opens.
set -e
folder=$(mktemp -d)
trap 'rm -r "$folder"' EXIT
stet build demo/recordings.stet -o "$folder/recordings" > /dev/null
"$folder/recordings" > "$folder/found"
diff - "$folder/found" <<END
small: 123960394 bytes, checksum 66033781, sample 131574
large: 95565440 bytes, checksum 3435620575, sample 4
END
