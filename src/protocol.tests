fn is_refused(line: [u8]) -> Bool {
  _ = parse(line) catch _ { return true }
  false
}

test "lines are read as Python's json.dumps writes them" {
  expect parse(`{"sample": 2048, "condition": "se\u00f1al", "type": "marker"}`)
    is :marker(SentMarker { sample: 2048, condition: "señal" })

  line = `{"type": "samples", "first": 7, "rows": [[-0.0, 6.25e-05, 903.1415926535897, -1e-400]]}`
  expect parse(line) is :samples(samples) and samples.in_nanovolts() == [[0, 0, 903_142, 0]]
}

test "no reading or sample number is guessed at" {
  for reading in ["null", "NaN", `"Infinity"`, "1e400", `"1.5"`, "true"] {
    expect is_refused("\{\"type\":\"samples\",\"first\":0,\"rows\":[[{reading}]]}")
  }

  for sample in ["2.5", "2.0", "1e3", "-1", "1000000000000000", `2,"sample":3`, `2,"type":"end"`] {
    expect is_refused("\{\"type\":\"marker\",\"sample\":{sample},\"condition\":\"tone\"}")
  }
}

test "a name can't break a reply into two lines" {
  expect Reply.missed(SentMarker { sample: 1, condition: "a\"\r\nñ" }).line()
    == `{"type":"missed","sample":1,"condition":"a\"\r\nñ"}` + "\n"
}
