const expected: [u8] = embed "expected/client.mjs"

test "it writes the client in expected/" { expect client(schema) + "\n" == expected.utf8_lossy() }
