fn agrees_with_std(bytes: [u8; 4]) -> Bool {
  var padded = [u8(' '); 10], found: u8 = 0
  padded[3..7].copy_from(bytes)
  for i in 0..7 {
    found |= faults(padded[i], padded[i + 1], padded[i + 2], padded[i + 3])
  }

  (found == 0) == (bytes.utf8() is not none)
}

test "every two bytes are judged as std judges them, whatever follows" {
  set_time_limit(120s)
  later: [u8; 4] = ['a', 0x80, 0xbf, 0xc3]
  for pair in 0..0x1_0000 {
    for third in later {
      for fourth in later {
        expect agrees_with_std([u8(pair / 256), u8(pair % 256), third, fourth])
      }
    }
  }
}
