// Reading each line as a message.
import net
import server/listener
import server/scenarios
import ./recorder {
  Setup, as_text, ask_next_sample, end, error, exclude, gist, marker, restore, samples, send,
  send_text, set_up, status, with_server,
}

test "a bad line after the setup is refused, and the session goes on" with scenarios {
  with_server(() => {
    set_up(Setup {})
    expect send([`{"type":"dance"}`])
      == [error(`"type": must be setup, samples, marker, exclude, restore, status or end`)]
    expect send(["x".repeat((1 << 20) + 1)]) == [error("a line may have at most 1048576 bytes")]
    expect send([Setup {}.line()]) == [error("the session is already set up")]
  })
}

test "an unknown field is refused in every kind of message" with scenarios {
  lines: List<Text> = [samples(0, "[[1,2]]"), marker(2), exclude("Cz"), restore("Cz"), status, end]
  with_server(() => {
    set_up(Setup {})
    for line in lines {
      expect gist(send([line.replace("}", `,"extra":1}`)])) == ["error"]
    }

    expect send([status])[0].starts_with(`{"type":"status","next_sample":0,"waiting":0,`)
  })
}

test "a line may fill its limit, come in pieces, or end with CR LF" with scenarios {
  with_server(() => {
    expect send_text(Setup {}.line() + "\r\n") == [`{"type":"ready","trial_size":4}`]
    expect send([samples(0, "[[1,2]]").pad_end(1 << 20)]) == []
    expect send_text(`{"type":"samples","first":1,"rows":[[1,2],[3`) == []
    expect send_text(".5,4]]}\n") == []
    expect ask_next_sample() == 3
  })
}

test "wherever NaN or an infinity is in a line, no reply suggests null or a string" with scenarios {
  word = each("NaN", "Infinity", "-Infinity")
  limits = Setup { conditions: `{"tone":2,"word":1}`, flat: "0.5", flat_samples: "2", jump: "null" }
  block = samples(0, "[[1, -2.5e-3]]")
  with_server(() => {
    set_up(Setup {})
    for line in [limits.line(), block, "\u{feff}{block}", marker(2, `se\u00f1al`), status] {
      chars = line.char_list().map(char => "{char}")
      for at in 0..=chars.size {
        [reply] =
          send([(chars[..at] + [word] + chars[at..]).join("")]) else panic("there's one reply")
        expect gist([reply]) == ["error"]
        expect not reply.contains("null") and not reply.contains("string")
      }
    }
  })
}

// Sends the text and closes the sending side. Returns the replies, once the server has closed too.
fn send_and_half_close(text: Str) -> List<Text> {
  socket = net.connect("127.0.0.1", 8090) catch _ { panic("the server is listening") }
  expect Net.write(socket, text) is :sent
  Net.shutdown(socket)

  var connection = listener.wrap_outgoing(socket.id(), 5s), received = List<u8>()
  loop {
    received.append(connection.read_some(16_000) catch :closed { break })
  }

  received.utf8_lossy().lines().map(line => copy line)
}

test "even the last line counts only once its line feed has come" with scenarios {
  text = as_text([Setup {}.line(), marker(2)]) + end
  with_server(() => {
    expect gist(send_and_half_close(text)) == ["ready"]
    expect gist(send_and_half_close(text + "\n")) == ["ready", "rejected 2 incomplete", "summary"]
  })
}
