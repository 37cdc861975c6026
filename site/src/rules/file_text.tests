test "every printable character of Windows-1252 is decoded" {
  unassigned: List<u8> = [0x81, 0x8d, 0x8f, 0x90, 0x9d]
  bytes = List.filled_by(128, i => u8(0x80 + i)).filter(byte => not unassigned.has(byte))

  // This is what Python's cp1252 codec gives for the same bytes.
  expect decode(bytes)
    == "€‚ƒ„…†‡ˆ‰Š‹ŒŽ‘’“”•–—˜™š›œžŸ\u{a0}"
      + "¡¢£¤¥¦§¨©ª«¬\u{ad}®¯°±²³´µ¶·¸¹º»¼½¾¿"
      + "ÀÁÂÃÄÅÆÇÈÉÊËÌÍÎÏÐÑÒÓÔÕÖ×ØÙÚÛÜÝÞßàáâãäåæçèéêëìíîïðñòóôõö÷øùúûüýþÿ"
}
