// Reads what she brings to a run: her table, her old file and the servers' addresses.
part of main

// `out` is the file that will be saved, if there is one.
fn read_vision(options: Options, out: Path?) -> Vision {
  // **A run and a comparison both go by her own table, kinds and tolerance.**
  claim if succeeds {
    identical(result.deficiencies, options.deficiencies) and result.tolerance == options.tolerance
  }

  claim if succeeds {
    if options.confusions is none {
      result.confusions.is_empty()
    } else {
      any vision.parse_table(_) returned rows { result.confusions == rows }
    }
  }

  confusions = match options.confusions {
    some(file) => read_table(file.path(), out)
    none => []
  }

  if confusions.is_empty() and options.deficiencies.is_empty() {
    fail Failure { exit: :bad_input, message: "the table has no rows" }
  }

  Vision { confusions, tolerance: options.tolerance, deficiencies: options.deficiencies }
}

fn read_table(table_file: Path, out: Path?) -> List<vision.Confusion> {
  text = io.read_text(table_file) catch e {
    fail Failure { exit: :bad_input, message: "can't read the table: {e}" }
  }

  would_overwrite = (out is some(out_file) and io.is_same_file(table_file, out_file)) catch e {
    fail Failure { exit: :bad_input, message: "can't use --out: {e}" }
  }

  if would_overwrite {
    fail Failure { exit: :bad_input, message: "--out would overwrite the table" }
  }

  vision.parse_table(text) catch e {
    fail Failure { exit: :bad_input, message: "can't read the table: {e}" }
  }
}

fn read_overrides(out: Path) -> Plan {
  // **Only a file that isn't there counts as an empty plan.**
  claim if succeeds {
    (any overrides.parse(_) returned parsed { identical(parsed, result) })
      or any io.read(_, _) failed e { e.reason is :missing }
  }

  contents = io.read(out) catch e {
    if e.reason is :missing { return Plan {} }
    fail Failure { exit: :bad_input, message: "can't read the overrides: {e}" }
  }

  overrides.parse(contents) catch e {
    fail Failure { exit: :bad_input, message: "can't read the overrides: {e}" }
  }
}

// Each token is optional, and goes only to its own server.
fn connect(timeout: Duration) -> (web.Client, web.Client) {
  charts_url = settings.url("CHARTS_URL") else fail error.bad_request("CHARTS_URL isn't set")
  data_url = settings.url("DATA_URL") else fail error.bad_request("DATA_URL isn't set")
  var charts_api = answers.client(charts_url, timeout), data_api = answers.client(data_url, timeout)
  if settings.has("CHARTS_TOKEN") {
    charts_api.auth = web.bearer_from_env("CHARTS_TOKEN", charts_url)
  }

  if settings.has("DATA_TOKEN") { data_api.auth = web.bearer_from_env("DATA_TOKEN", data_url) }
  (charts_api, data_api)
}
