// What the bench's claims say. This spells the keys out, and doesn't read the table of commands, so
// that a mistake in that table breaks a proof.
part of bench

spec fn Bench.is_command_key(self, key: Char) -> Bool {
  key is 'm' | 'M' | 'i' | 'I' | 'r' | 'R' | 's' | 'S'
    or (@mode is not :ordinary and key is 'h' | 'H' | 'v' | 'V')
}

spec fn key_that_opens(question: Question) -> Char {
  match question {
    :target(:measure) => 'm'
    :target(:inject) => 'i'
    :target(:replace) => 'r'
    :valve => 'v'
    :give_up => 's'
  }
}

// Whether this is the key of some other command than the one that opened the question.
spec fn Bench.is_slip(self, key: Char, question: Question) -> Bool {
  @is_command_key(key) and key.lower_ascii() != key_that_opens(question)
}

// Whether this key, in answer to the question, asks for this test.
spec fn Bench.asks_for(self, key: Char, test: Test) -> Bool {
  match test {
    :measure(block) => @question == :target(:measure) and is_key_for(@job.radio, key, block)
    :inject(stage) => @question == :target(:inject) and is_key_for(@job.radio, key, :stage(stage))
    :replace(block) => @question == :target(:replace) and is_key_for(@job.radio, key, block)
  }
}

spec fn Bench.completes_action(self, key: Char) -> Bool {
  any test: Test { @asks_for(key, test) }
}

// Any key answers the question about giving up, since all but y mean no.
spec fn Bench.is_answer(self, key: Char, question: Question) -> Bool {
  match question {
    :target(_) => @completes_action(key)
    :valve => block_named(@job.radio, key) is not none
    :give_up => true
  }
}

// The next five are about one press of `key`, which turns the bench `before` into `after`.

// A key that completes an action adds that test, with the real fault's reading, and charges for it
// once. Any other key adds nothing.
spec fn takes_just_the_test_typed(before: Bench, key: Char, after: Bench) -> Bool {
  if not before.completes_action(key) { return after.job.steps == before.job.steps }

  every test: Test {
    if before.asks_for(key, test) {
      reading = after.job.radio.reading(after.job.hidden_fault(), test)
      after.job.steps == before.job.steps + [Step { test, reading }]
        and bench_minutes(after.job.steps) == bench_minutes(before.job.steps) + minutes_for(test)
    }
  }
}

// No key runs up the time by accident, and asking the coach never changes the job.
spec fn other_keys_are_free(before: Bench, key: Char, after: Bench) -> Bool {
  if after.wrong_key is not none or key is 'h' | 'H' | 'v' | 'V' or before.question == :valve {
    identical(after.job, before.job)
  } else if after.job.steps != before.job.steps {
    // The step closes its question, so a key that bounces or is held down can't repeat it.
    before.question is some(:target(_))
      and after.question is none
      and not before.is_command_key(key)
  } else {
    true
  }
}

// Only the right swap, or a yes to giving up, ends the job and shows the fault.
spec fn ends_the_job_rightly(before: Bench, key: Char, after: Bench) -> Bool {
  after.job.is_over()
    == (before.job.is_over()
      or before.asks_for(key, :replace(after.job.hidden_fault().block()))
      or (before.question == :give_up and key is 'y' | 'Y'))
}

// With no question open, a command's key opens its question, and no other key opens one. An answer
// closes the question, and so does a slip. Any other wrong key leaves it open.
spec fn opens_or_closes_the_question(before: Bench, key: Char, after: Bench) -> Bool {
  match before.question {
    none => every question: Question {
      (after.question == question)
        == (not before.job.is_over()
          and before.is_command_key(key)
          and key.lower_ascii() == key_that_opens(question))
    }
    some(asked) if before.is_answer(key, asked) => after.question is none
    some(asked) if before.is_slip(key, asked) => after.question is none
      and after.wrong_key == WrongKey { key, reason: :slip }
    some(asked) => after.question == asked
  }
}

// A hint or an answer stays up until the next step, or another hint or answer.
spec fn keeps_the_last_request(before: Bench, key: Char, after: Bench) -> Bool {
  if after.job.steps != before.job.steps {
    after.request is none
  } else if before.has_coach() and before.question is none and key is 'h' | 'H' {
    after.request == :hint
  } else if before.question == :valve and block_named(before.job.radio, key) is some(block) {
    after.request == :about(block)
  } else {
    after.request == before.request
  }
}

// After a slip onto another command's key, no letter is charged, whichever action it was meant for.
// Nothing calls this. It's a function because a claim can't press keys by itself.
pub fn slip_is_free(take bench: Bench, meant: Action, slip: Char, letter: Char) -> Bool {
  proved require bench.question == :target(meant), bench.is_slip(slip, :target(meant))
  claim result

  steps = bench.job.steps
  bench.press(slip)
  bench.press(letter)
  bench.job.steps == steps
}

// Typing s and then y takes no step, whatever question was open. Nothing calls this either.
pub fn giving_up_is_free(take bench: Bench, key: Char, yes: Char) -> Bool {
  require key is 's' | 'S', yes is 'y' | 'Y'
  claim result

  steps = bench.job.steps
  bench.press(key)
  bench.press(yes)
  bench.job.steps == steps
}

// Whether this is a fresh retry of `earlier`. That settles all of it but the fault, so nothing else
// in it can show how the fault was chosen.
pub spec fn Bench.is_retry_of(self, earlier: Bench, kept: Size) -> Bool {
  identical(self, Bench {
    number: earlier.number,
    model: earlier.model,
    mode: :retry(kept),
    job: @job,
    question: none,
    wrong_key: none,
    request: none,
  })
    and identical(@job.radio, earlier.job.radio)
    and @job.steps == earlier.job.steps[..kept]
    and not @job.is_over()
    and @has_coach()
}
