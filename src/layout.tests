test legible {
  "acme"             => "acme"
  `Müller & "Söhne"` => `Müller & "Söhne"`
  "acme "            => `"acme "`
  "acme  99"         => `"acme  99"`
  `"a\b"`            => `"\"a\\b\""`
  "a\n\u{e0041}"     => `"a\u000a\udb40\udc41"`
}
