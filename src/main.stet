// unitstat --limit N [--per TIME] [--values FILE] [--stop-after TIME] [FILE]
//
// Rates each policy in a list from the reports on the bureau's server at BUREAU_URL.
import cli
import client
import error
import io
import settings
import time { Date }
import web
import ./answers
import ./bureau { Bureau, Fetched }
import ./messages { complain }
import ./modification { Worksheet }
import ./pace
import ./rating { History }
import ./sheets
import ./values { Values }

// Every request waits its turn, because there's no other way to send one.
claim never uses network except [pace.send]

// A rating is only written out if it's the rating, for that date, of what was just fetched for
// that policy. So a policy whose fetch failed gets none.
claim before sheets.format_rating(policy, rating_date, issued) {
  last Bureau.fetch(_, policy, _, _) returned :found(history)
    and rating.rate(history, rating_date) == issued
}

// So is one with a mod, and its mod is worked out from the same reports, by the set in force.
claim before sheets.format_modified(policy, rating_date, issued, worked) {
  last Bureau.fetch(_, policy, _, _) returned :found(history)
    and rating.rate(history, rating_date) == issued
    and last Values.in_force(_, rating_date) returned some(set)
    and Worksheet(issued, history.reports, set) == worked
}

// An unrated row is marked exactly when the fetch for its policy made no try.
claim before sheets.format_not_tried(policy, _, _) { last Run.fetch(_, policy) returned :not_tried }

claim before sheets.format_unrated(policy, _, _) {
  last Run.fetch(_, policy) returned fetched and fetched is not :not_tried
}

// Rates each policy in FILE, a CSV with the columns policy and rating_date, or else in standard
// input. BUREAU_URL is the bureau's address, and BUREAU_TOKEN its token, if it needs one.
data Options {
  file: cli.File?,
  limit: pace.RequestCount,     // the most requests that the bureau takes in one window
  per: pace.Window = 1m,        // the length of that window
  values: cli.File?,            // a JSON file of rating values, to work out each mod from
  stop_after: pace.TimeLimit?,  // send no request after this long, and leave the rest unrated
}

Options is cli.Cli {
  file as "FILE", values as "--values FILE", stop_after as "--stop-after TIME"
}

fn configured_bureau(limit: pace.Limit) -> Bureau {
  url = settings.url("BUREAU_URL") else fail error.bad_request("BUREAU_URL isn't set")
  if not settings.has("BUREAU_TOKEN") { return Bureau(web.site(url), limit) }
  Bureau(web.site(url), limit, web.bearer_from_env("BUREAU_TOKEN", url))
}

fn read_worklist(file: cli.File?) -> sheets.Worklist {
  bytes = io.reader_or_stdin(file?.path()).read_all()
  sheets.parse_worklist(bytes.utf8() else fail error.bad_request("it isn't UTF-8"))
}

// Returns none if there's no file. Otherwise its values have to cover the whole list.
fn read_values(file: cli.File?, worklist: sheets.Worklist) -> Values? {
  path = try file?.path()
  rating_values = values.parse(io.reader(path).read_all())
  for policy, rating_dates in worklist {
    for rating_date in rating_dates {
      if rating_values.in_force(rating_date) is none {
        fail values.Mistake {
          path: "",
          problem: "has no set effective by {rating_date}, when {policy} is rated",
        }
      }
    }
  }

  rating_values
}

// Once a run has stopped asking, it makes no try for the rest of its list.
type Stage =
  | asking
  | given_up
  | out_of_time(policies_left: Int)  // It counts those that got no answer for lack of time.

// The progress of one run through a list.
type Run {
  bureau: Bureau,
  schedule: pace.Schedule,
  values: Values?,
  stage: Stage = :asking,
  has_unrated: Bool = false,
}

fn Run.has_mods(self) -> Bool { @values is not none }

fn Run.fetch(edit self, policy: Str) -> Fetched {
  claim (result is :not_tried) == pace.send never returned _

  match @stage {
    :asking => {
      detail: answers.Detail = if @has_mods() { :codes } else { :amounts }
      fetched = @bureau.fetch(policy, detail, edit @schedule)
      explain(policy, fetched)
      @stage = stage_after(fetched)
      fetched
    }
    :given_up => :not_tried
    :out_of_time(left) => {
      @stage = :out_of_time(left + 1)
      :not_tried
    }
  }
}

fn stage_after(fetched: Fetched) -> Stage {
  match fetched {
    :found(_) => :asking
    :failed(failure) => if failure.is_general { :given_up } else { :asking }
    :cut_off(_) | :not_tried => :out_of_time(1)
  }
}

// Says why a policy that was tried has no reports.
fn explain(policy: Str, fetched: Fetched) {
  match fetched {
    :found(_) | :not_tried => {}
    :failed(failure) => {
      complain("{policy}: {failure.reason}")
      if failure.is_general { complain("any policies after this one are left unrated") }
    }
    :cut_off(last_try) => complain("{policy}: {last_try}, and there was no time for another try")
  }
}

fn Run.rated_rows(self, policy: Str, rating_date: Date, history: History) -> Text {
  issued = rating.rate(history, rating_date)
  rating_values = @values else return sheets.format_rating(policy, rating_date, issued)
  set = rating_values.in_force(rating_date) else panic("every listed date has a set")
  sheets.format_modified(policy, rating_date, issued, Worksheet(issued, history.reports, set))
}

fn Run.rows(edit self, policy: Str, rating_date: Date, fetched: Fetched) -> Text {
  // They're a whole rating's rows for this policy and date, or else its unrated row.
  claim last sheets.format_rating(policy, rating_date, _) returned result
    or last sheets.format_modified(policy, rating_date, _, _) returned result
    or last sheets.format_unrated(policy, rating_date, _) returned result and @has_unrated
    or last sheets.format_not_tried(policy, rating_date, _) returned result and @has_unrated

  if fetched is :found(history) {
    {
      return @rated_rows(policy, rating_date, history)
    } catch flaw {
      // With rating values, one report may be fit for one date and not for another.
      which = if @has_mods() { " (rating date {rating_date})" } else { "" }
      complain("{policy}: {flaw}{which}")
    }
  }

  @has_unrated = true
  if fetched is :not_tried {
    return sheets.format_not_tried(policy, rating_date, @has_mods())
  }

  sheets.format_unrated(policy, rating_date, @has_mods())
}

// A long list takes hours, so each rating is written as soon as it's ready.
fn Run.rate_all(edit self, worklist: sheets.Worklist) {
  // No policy or date drops out, whenever the time runs out.
  claim if succeeds {
    every policy, rating_dates in worklist {
      every rating_date in rating_dates { Run.rows(_, policy, rating_date, _) called }
    }
  }

  claim after Run.rows(_, _, _, _) returned text { io.write_stdout(text) called }

  io.write_stdout(sheets.header(@has_mods()))
  for policy, rating_dates in worklist {
    fetched = @fetch(policy)
    for rating_date in rating_dates { io.write_stdout(@rows(policy, rating_date, fetched)) }
  }

  if @stage is :out_of_time(left) {
    noun = if left == 1 { "policy" } else { "policies" }
    complain("time ran out, which left {left} {noun} unrated")
  }
}

fn main() -> u8 {
  // However the work ends, the run doesn't exit without seeing to any pause that's left.
  claim after Run.rate_all(_, _) returned _ { pace.Schedule.finish_pause called }
  claim after Run.rate_all(_, _) failed _ { pace.Schedule.finish_pause called }

  options = cli.read<Options>(messages.program) catch e { return cli.report(e) }
  schedule = pace.Schedule(options.stop_after)
  limit = pace.Limit { requests: options.limit, per: options.per }
  server = configured_bureau(limit) catch e {
    messages.log("{e}")
    return 2
  }

  worklist = read_worklist(options.file) catch e {
    complain("can't read the list: {e}")
    return 2
  }

  rating_values = read_values(options.values, worklist) catch e {
    complain("can't use the values file: {e}")
    return 2
  }

  var run = Run { bureau: server, schedule, values: rating_values }
  with pace.Turns = limit.limiter(), Http = client.new_pool(quiet: true) {
    exit_code = {
      run.rate_all(worklist)
      if run.has_unrated { u8(1) } else { 0 }
    } catch e {
      messages.log("the output is incomplete: {e}")
      3
    }

    run.schedule.finish_pause()
    exit_code
  }
}
