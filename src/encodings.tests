test older_encoding {
  `<meta charset="iso-8859-1">`             => "iso-8859-1"
  "<p>a</p><META CHARSET=Shift_JIS />"      => "Shift_JIS"
  `<meta http-equiv="Content-Type" content="text/html; charset=koi8-r">` => "koi8-r"
  `<meta content="text/html;CHARSET = 'latin1';" http-equiv=content-type>` => "latin1"
  `<meta charset=""><meta charset=latin1><meta charset=utf-8>` => "latin1"
  `<meta charset=" UTF-8 "><meta charset=latin1>` => none
  `<meta http-equiv=content-type content="text/html; charset=utf8">` => none
  `<meta http-equiv=content-type content="text/html">` => none
  `<meta name=description content="charset=latin1">` => none
  "<!-- <meta charset=latin1> --><script charset=latin1></script>" => none
  `<?xml version="1.0" encoding="UTF-8"?>`  => none
  `<?xml version="1.0"?><p>encoding=latin1` => none
  `<?xml encoding="UTF-8"?><meta charset=latin1>` => "latin1"
  "&lt;meta charset=latin1&gt;"             => none
  "<meta charset=latin1>é"                  => none
  ""                                        => none
}
