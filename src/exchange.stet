// Makes one HTTP request to a host. Its reply comes in two steps: the headers, and then the body.
import tasks
import web

pub const request_timeout = 2m

// That's some 8 million dies in a pass. It only stops a broken host from filling our memory.
const max_reply_bytes = 256 << 20

// With `truncate_body`, we still see the Retry-After of an error whose body broke off.
pub const request = web.Request {
  timeout: request_timeout,
  max_body: max_reply_bytes,
  truncate_body: true,
}

pub fn new_client(site: web.Site) -> web.Client {
  // If a reused connection breaks, the client sends a GET again by itself, which the pacer wouldn't
  // count. So each request gets a new connection.
  web.Client { site, network: web.Network { reuse: :never } }
}

// The start of a reply. Only a 2xx comes with its body still to be read.
pub type Opened = reading(web.Call) | over(web.SendResult)

pub fn Opened.headers(self) -> web.Headers {
  match self {
    :reading(call) => call.response.headers
    :over(:response(response)) => response.headers
    :over(_) => web.Headers {}
  }
}

// It doesn't call `send`, which drops the headers of a 2xx whose body breaks off, and any
// Retry-After with them.
pub fn open(api: web.Client, path: Url) -> Opened {
  claim web.Client.open.calls.size <= 1
  claim never uses web.Http.send except [web.Client.open]

  :reading(api.open(path, request, time_limit: request_timeout) catch sent { return :over(sent) })
}

pub fn read_body(take opened: Opened) -> web.SendResult {
  var call = match take opened {
    :reading(reading) => reading
    :over(sent) => return sent
  }

  // The cancel may be over 5 s old, and then a plain drop would be logged as a failed cleanup.
  if tasks.is_canceled() {
    status = call.response.status
    var unread: web.Call? = call
    tasks.uncanceled(request_timeout, () => drop(unread.take()))
    return :canceled(status)
  }

  var body = List<u8>(), piece = List<u8>()
  while call.next(edit piece) catch sent { return sent } { body.extend(piece) }
  :response(web.Response { ..call.response, body })
}

// The client hides these replies' headers from us, so any further request could break a Retry-After
// that's among them.
pub fn hides_headers(sent: web.SendResult) -> Bool {
  sent is :too_large(_, :headers) | :lost(:bad_headers) | :truncated(300..=399, _)
}

pub fn describe(sent: web.SendResult) -> Text {
  match sent {
    :response(response) => "it answered {response.status}"
    :truncated(status, _) if 300 <= status <= 399 => "it answered {status}"
    :too_large(_, :body) => "its reply is over {max_reply_bytes >> 20} MiB"
    else => sent.describe()
  }
}
