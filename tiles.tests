test "transposing moves each bit across the diagonal" {
  for i in 0..64 {
    for j in 0..64 {
      var tile = [u64(0); 64], expected = [u64(0); 64]
      tile[i] = u64(1) << j
      expected[j] = u64(1) << i
      transpose(edit tile)
      expect tile == expected
    }
  }
}
