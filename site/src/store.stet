// The bank as it's saved in this browser.
import storage
import ./example/example
import ./rules/bank { Bank }
import ./dates

live saved = storage.slot("bank", Bank(), area: :unsent, shows_notice: false)

pub var now = Clock.now()
pub live bank = @saved.value
pub live is_unreadable = @saved.is_unreadable
pub live has_save_failed = @saved.has_failed

task start_with_example {
  if @saved.found is none and not @saved.is_unreadable { @saved.set(example_bank()) }
}

// Sessions start on the minute, so that's when to look for any that have.
task keep_time {
  loop {
    moment = Clock.now()
    @now = moment
    if @bank.schedule.sessions.any(session => session.is_due(moment)) {
      @saved.change(it => it.catch_up(moment))
    }

    await sleep(1m - Duration.from_ms(moment.ms().floor_mod(60_000)))
  }
}

pub fn example_bank() -> Bank { example.build(dates.midnight_before(Clock.now())) }
