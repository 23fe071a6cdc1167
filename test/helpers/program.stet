// Runs the built server for a script. PROGRAM is the server's path, and URL is its address.
import exec
import io
import settings
import web

const token = "token-of-the-build-system"

// Starts the server, and waits until it says that it's ready. `memory_limit` is as in "2G".
pub fn start(memory_limit: Str? = none) -> exec.Child {
  program = settings.program("PROGRAM") else panic("PROGRAM isn't set")
  var env: List<exec.Variable> = [
    exec.Variable { name: "BUILD_TOKENS", value: "ci:{token}" },
    exec.Variable { name: "TEAM_TOKENS", value: "ann:token-of-a-team-member" },
  ]

  if memory_limit is some(value) { env.push(exec.Variable { name: "STET_MEMORY", value }) }
  options = exec.Start { output: :pipe, env, overrides: exec.any_environment() }
  :started(server) = exec.start(program, options) else panic("the server didn't start")
  if Exec.stream(server, :output)?.next() is none { panic("the server didn't start") }
  server
}

pub fn kill(server: exec.Child) { _ = exec.stop(server, :kill, 0s) }

// A build system's client. Each of its calls fails if it takes longer than `timeout`.
pub fn connect(timeout: Duration = 3m) -> web.Client {
  url = settings.url("URL") else panic("URL isn't set")
  web.Client { site: web.site(url), auth: web.bearer_from_secret(token, url), timeout }
}

pub fn check_peak_memory(server: exec.Child, max_megabytes: Int) {
  status = io.read_text("/proc/{Exec.pid(server)}/status")
  (_, rest) = status.cut_text("VmHWM:")
  kibibytes = (rest else "").words().first()?.to_int() else panic("Linux gives the peak memory")
  megabytes = kibibytes * 1_024 / 1_000_000
  Console.print("the server has taken {megabytes} MB")
  if megabytes > max_megabytes {
    panic("the server took {megabytes} MB, which is over {max_megabytes}")
  }
}
