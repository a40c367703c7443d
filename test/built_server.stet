// What the scripts here have in common: starting the built server, calling it and stopping it.
import exec
import format { Flat }
import json { Json }
import settings
import web

pub const sales_token = "sales-0123456789abcdef"
pub const product_token = "product-0123456789abcdef"

pub data Named is Json { id: Text }
pub data Report is Json { id: Text, used_at: Moment, credits: Int }
pub data PaidUse is Json { id: Text, unpaid: Int }
pub data UsagePage is Json { usage: List<PaidUse> }

pub data Batch is Json {
  kind: Text,
  credits: Int,
  starts_at: Moment,
  expires_at: Moment,
  products: List<Text>,
}

pub data NewBatch is Json { id: Text, batch: Flat<Batch> }
pub data BatchCorrection is Json { revision: Int, reason: Text, batch: Flat<Batch> }

// Starts the server with a token for one product, and waits until it says that it's ready.
pub fn start(product: Str, more_settings: List<exec.Variable> = []) -> exec.Child {
  program = settings.program("PROGRAM") else panic("PROGRAM isn't set")
  tokens: List<exec.Variable> = [
    exec.Variable { name: "SALES_TOKENS", value: "sam:{sales_token}" },
    exec.Variable { name: "PRODUCT_TOKENS", value: "{product}:{product_token}" },
  ]

  options = exec.Start {
    output: :pipe,
    error: :discard,
    overrides: exec.any_environment(),
    env: tokens + more_settings,
  }

  :started(server) = exec.start(program, options) else panic("the server didn't start")
  if Exec.stream(server, :output)?.next() is none { panic("the server didn't start") }
  server
}

pub fn stop_cleanly(server: exec.Child) {
  if exec.stop(server, :term, 10s) is not :exited(0) { panic("the server didn't stop cleanly") }
}

pub fn client(token: Str) -> web.Client {
  url = settings.url("URL") else panic("URL isn't set")

  // This waits as long as the server lets a request run.
  web.Client { site: web.site(url), auth: web.bearer_from_secret(copy token, url), timeout: 30s }
}

pub fn timed<E>(what: Str, work: fn() fails E) {
  began = Clock.monotonic()
  work()
  Console.print("{what}: {Clock.monotonic() - began}")
}
