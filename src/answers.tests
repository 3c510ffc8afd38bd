fn error_in(text: Str) -> Text {
  source = json.decode<RawJson>(text)
  refuse_error(source) catch e { return e.reason }
  ""
}

test error_in {
  `{"error": "no \"x\" in C:\\"}`                     => `the server reported the error "no "x" in C:\"`
  `{"error": " "}`                                    => `the server reported the error " "`
  `{"err\u006fr": 0}`                                 => "the server reported an error"
  `{"error": [null]}`                                 => "the server reported an error"
  `{"error": null, "error": true, "error": null}`     => "the server reported an error"
  `{"error": null, "error": false, "error": ""}`      => ""
  `{"errors": ["x"], "Error": "x", "ok": false}`      => ""
  `{"colors": {"error": "red"}, "x": [{"error": 1}]}` => ""
}
