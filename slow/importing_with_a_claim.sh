#!/bin/sh
# A program with any claim of its own proves the package's again, for its own type of value. This
# checks that they go through with no help. Run it from the project's top after changing a proof.
exec test/importing.sh 'claim every count: u8 { count <= 255 }'
