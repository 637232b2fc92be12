test "a name of two lines is shown on one, and can still be changed" {
  expect shown("Site 1\n2 GHz spur") == "Site 1 2 GHz spur"
  expect to_save("Site 1 2 GHz spur", "Site 1\n2 GHz spur") == "Site 1\n2 GHz spur"
  expect to_save("Site 1, 2 GHz spur", "Site 1\n2 GHz spur") == "Site 1, 2 GHz spur"
}

test "a name of the largest size that's all NULs can be sent back" {
  expect Name.of(shown("\0".repeat(120))) is not none
}
