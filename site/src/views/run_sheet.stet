// The plan as a list for the crew, a day at a time.
import icons { Icon }
import ../report/events { Crushing, Event }
import ../report/sheet { Sheet }
import ../report/timeline { clock }
import ../report/words
import ../rules/stone { Day, Tons, weight }
import ../state
import ./parts { ProductTag, ScreensBadge, WorkedBadge }
import ./what_happened { WhatHappenedButton }

pub view RunSheet() {
  <section class="panel">
    <header>
      <hgroup>
        <h2>"Run sheet"</h2>
        <p>"Work down each day in order, since a load often makes room for the next run."</p>
      </hgroup>
      <button class="print" disabled={state.is_out_of_date} on.click={Window.print()}>
        <Icon name={icons.printer}/>"Print"
      </button>
    </header>
    if state.is_out_of_date {
      <p class="empty" role="status"><span class="spinner"></span>"Planning the week…"</p>
    } else {
      for day in Day.all { <DaySheet day={day}/> }
    }
  </section>
}

view DaySheet(day: Day) {
  live sheet = Sheet.of(state.timeline, day)
  live lines = @sheet.lines(state.plan.yard(), day)

  <article class="sheet" aria-label={day.label}>
    <header>
      <h3>{day.label}</h3>
      if state.plan.yard().is_worked(day) { <WorkedBadge/> }
      if @sheet.setup is some(at) {
        setup = state.plan.yard().setups[at]
        <p><ScreensBadge screens={setup.screens}/>"{setup.name}, {setup.gap} mm"</p>
      }
      if state.plan.yard().is_worked(day) { <div><WhatHappenedButton day={day}/></div> }
    </header>
    <ol>
      for index, line in @lines key index {
        match line {
          :done(job, planned) => <Job job={job} planned={planned}/>
          :not_done(name, planned) => <NotDone name={name} planned={planned}/>
        }
      }
      if @sheet.ends_with_sweep {
        <li>
          <time>"Last"</time>
          <Icon name={icons.brush_cleaning}/>
          <p>"Sweep the brick out of the machine"</p>
        </li>
      }
      if @lines.is_empty() { <li class="muted">"Nothing to do"</li> }
    </ol>
  </article>
}

view Job(job: Event, planned: Tons?) {
  live icon = match job.work {
    :change(_) => icons.wrench
    :crushing(_) => icons.cog
    :loading(_) => icons.truck
    :counting(_) => icons.scale
  }

  <li class.run={job.work is :crushing(_)}>
    <time>
      if job.work is :counting(_) {
        "Evening"
      } else if job.end > job.start {
        "{clock(job.start)}–{clock(job.end)}"
      } else {
        {clock(job.start)}
      }
    </time>
    <Icon name={@icon}/>
    <div>
      <p>{words.describe(job.work, state.plan.yard())} <Planned tons={planned}/></p>
      if job.work is :crushing(run) { <Outputs run={run}/> }
      if job.work is :counting(count) {
        <div class="outputs"><span>{words.gain_or_loss(count)}</span></div>
      }
    </div>
  </li>
}

view NotDone(name: Str, planned: Tons?) {
  <li class="not-done">
    <time>"Not done"</time>
    <Icon name={icons.ban}/>
    <p><s>{name}</s> <Planned tons={planned}/></p>
  </li>
}

view Planned(tons: Tons?) {
  if tons is some(planned) {
    " "
    <span class="badge warning">
      if planned == 0 { "Not planned" } else { "Planned {weight(planned)}" }
    </span>
  }
}

view Outputs(run: Crushing) {
  <div class="outputs">
    for output in run.outputs key output.bay {
      <span>
        <ProductTag product={output.stock.product}/>
        " {weight(output.stock.tons)} to {words.bay_name(output.bay, state.plan.yard())}"
      </span>
    }
    <span>"Rejects {weight(run.rejects)}"</span>
  </div>
}
