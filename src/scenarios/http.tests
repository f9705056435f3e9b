// An HTTP request moves nothing, so a web page can't drive the bench.
import server/scenarios { write_bytes }
import ./benches { imaging_bench_file, parked_reply, telescope, unfocused_reply }
import ./lab { send, send_file, with_bench_file, with_server }

test "a web page can't move a lens by posting to the server" with scenarios {
  with_server(telescope(), () => {
    reply = write_bytes("browser", "POST / HTTP/1.1\r\nHost: lab\r\n\r\nmove b 300\n", 1s)
    expect reply.bytes().is_empty() and reply.is_closed()
    expect send("bob", "layout\n") == parked_reply
  })
}

test "a post moves nothing and gets no reply, unless its path is too long" with scenarios {
  ending = each("", "\n")
  with_bench_file(imaging_bench_file, () => {
    expect send("ann", "move object 100000\n") == unfocused_reply
    rest = " HTTP/1.1\r\nHost: lab\r\n\r\nmove b 950000{ending}"
    expect send_file("POST /{rest}") == ""
    expect send_file("POST {"/".pad_end(5000, 'x')}{rest}") is "" | "error line-too-long\n"
    expect send_file("layout\n") == unfocused_reply
  })
}

test "wherever an HTTP request is cut short, it moves nothing, and only its first line gets an error"
    with scenarios {
  // A script may choose any method, and the paths lie either side of the longest line.
  method = each("GET", "POST", "OPTIONS", "park", "move")
  path = "/".pad_end(each(1, 200, 300, 5000), 'x')
  first_line = "{method} {path} HTTP/1.1\r\n"
  request = "{first_line}Host: lab\r\n\r\npark\nmove b 400\n"
  with_server(telescope(), () => {
    moved = send("ann", "move b 300\n")
    for size in 0..=request.size {
      if 10 < size < first_line.size - 15 and size % 250 != 0 { continue }  // inside the path
      reply = send_file(request[..size])
      expect reply == ""
        or reply == "error unfinished-line\n" and size < first_line.size
        or reply == "error line-too-long\n" and min(size, first_line.size - 2) > 256
    }

    expect send("ann", "layout\n") == moved
  })
}

test "a request that's malformed, or follows a blank line, is a bad command and moves nothing"
    with scenarios {
  start = each("GET /", "POST  /  HTTP/1.1", "\r\nPOST / HTTP/1.1")
  with_server(telescope(), () => {
    expect send_file("{start}\r\nHost: lab\r\n\r\nmove b 300\n") == "error bad-command\n"
    expect send("ann", "layout\n") == parked_reply
  })
}
