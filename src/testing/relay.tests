// A mail relay that can treat each person differently, which a scene's own can't.
import net
import streams
import tasks
import server/scenarios { start }

pub type Treatment = accept | defer | refuse | ignore

// `name` is the address without its "@example.com".
data Taken { name: Text, mail: Text }

pub type Mailboxes { treatments: Map<Text, Treatment> = Map(), taken: List<Taken> = [] }

pub shared port Relay = Mailboxes { treat, treatment_of, keep, mail_of }

pub fn mailboxes() -> Mailboxes { Mailboxes {} }

pub fn Mailboxes.treat(edit self, name: Str, how: Treatment) { @treatments[name] = how }
pub fn Mailboxes.treatment_of(self, name: Str) -> Treatment { @treatments.get(name) else :accept }
pub fn Mailboxes.keep(edit self, name: Str, mail: Str) { @taken.push(Taken { name, mail }) }

// Each has its headers, and they're in the order in which the relay took them.
pub fn Mailboxes.mail_of(self, name: Str) -> List<Text> {
  @taken.filter(it => it.name == name).map(it => it.mail)
}

pub fn serve() {
  listener = net.listen("127.0.0.1", 2525) catch _ { panic("the port is free") }
  tasks.workers(() => listener.next_client(), client => converse(client) catch _ {})
}

// Restarts the server, to send its mail here.
pub fn switch_over() { start(["SMTP=127.0.0.1:2525"]) }

fn converse(client: net.Conn) {
  var lines = streams.LineReader.new_fail_fast(max_line_bytes: 1000), name = ""
  client.add("220 relay\r\n")
  while client.next_line(edit lines) {
    command = lines.line().utf8_lossy()
    if command.strip_prefix("RCPT TO:<") is some(address) {
      name = address.cut('@').0
      match Relay.treatment_of(name) {
        :accept => client.add("250 ok\r\n")
        :defer => client.add("451 4.3.0 try again later\r\n")
        :refuse => client.add("550 5.1.1 no such user\r\n")
        :ignore => {}
      }
    } else if command == "DATA" {
      client.add("354 go on\r\n")
      var mail = ""
      loop {
        if not client.next_line(edit lines) { return }
        if lines.line() == "." { break }
        mail.add("{lines.line().utf8_lossy()}\n")
      }

      Relay.keep(name, mail)
      client.add("250 taken\r\n")
    } else {
      client.add("250 ok\r\n")
    }
  }
}
