fn drawn(width: Size) -> List<Text> {
  var session = ui.Session.new((width, 3))
  frame = session.render((edit provider) => with ui.View = edit provider {
    var keys = KeyList.new()
    _ = keys.offer(:char('x'), "take out")
    keys.add("up/down", "scroll")
    _ = keys.offer(:escape, "put back")
    keys.draw(width)
  })

  frame.text().trim_end().lines().map(line => copy line.trim_end())
}

test drawn {
  43 => ["x take out  up/down scroll  escape put back"]
  42 => ["x take out  up/down scroll", "escape put back"]
  26 => ["x take out  up/down scroll", "escape put back"]
  25 => ["x take out", "up/down scroll", "escape put back"]
}
