// A relay that can stall some connections, and answers the others at once. It passes everything on
// to the scene's usual relay, so `letters_to` lists the letters in the order that they were taken.
import net
import tasks
import server/scenarios
import ./main { usual_settings }

// At `:last_line` the server has sent the whole letter, and can't call it back.
pub type Stall = no_stall | greeting | last_line

pub const stall_time = 20s

pub shared port Stalls = StallPlan { plan, next, hang_on, hangs_on }

pub type StallPlan { pub planned: List<Stall> = [], pub hung_names: List<Text> = [] }

// Says what happens to each of the next connections.
pub fn StallPlan.plan(edit self, take stalls: List<Stall>) { @planned = stalls }

pub fn StallPlan.next(edit self) -> Stall {
  if @planned.is_empty() { :no_stall } else { @planned.remove(0) }
}

// From now on, the relay never answers about a letter to them.
pub fn StallPlan.hang_on(edit self, name: Str) { @hung_names.push(name) }

pub fn StallPlan.hangs_on(self, commands: [u8]) -> Bool {
  @hung_names.any(name => commands.contains("RCPT TO:<{name}@"))
}

pub fn play_with_slow_relay(scene: fn()) {
  usual = scenarios.mail_relay_address("smtp")
  usual_port = net.Port.of(usual.cut(':').1?.to_int() else -1) else panic("it has a port")
  settings =
    usual_settings().map(it => if it.starts_with("SMTP=") { "SMTP=127.0.0.1:2525" } else { it })
  scenarios.run(
    main.main,
    settings: settings.map(it => it[..]),
    beside: () => serve(usual_port),
    scene,
  )
}

fn serve(usual_port: net.Port) {
  listener = net.listen("127.0.0.1", 2525) catch e { panic("{e}") }
  tasks.workers(
    () => listener.next_client(),
    client => pass_on(client, usual_port, Stalls.next()) catch _ {},
  )
}

fn pass_on(client: net.Conn, usual_port: net.Port, stall: Stall) {
  if stall is :greeting { _ = tasks.sleep(stall_time) }
  relay = net.connect("127.0.0.1", usual_port)
  tasks.cancel_when(
    () => pipe(client, relay, stall),
    () => pipe(relay, client, :no_stall) catch _ {},
  )
}

fn pipe(from: net.Conn, to: net.Conn, stall: Stall) {
  while from.next() is some(bytes) {
    if Stalls.hangs_on(bytes) { _ = tasks.sleep(10m) }
    if stall is :last_line and bytes.ends_with(".\r\n") { _ = tasks.sleep(stall_time) }
    to.add(bytes)
  }
}
