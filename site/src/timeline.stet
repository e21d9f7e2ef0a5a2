// A year of a work's sets: who has each, and whose marks are being kept in it.
import icons { Icon }
import time { Date }
import ../../share/dates
import ../../src/calendar
import ../../src/loans { Dates }
import ../../src/sets { ShownSet }

table Kind | legend: Str {
  loan     | "Loan"
  kept     | "Marks protected"
  held     | "Held by old keep date"
  late     | "Overdue"
}

data Bar { kind: Kind, who: Text, from: Date, until: Date }

// Protection is drawn first, so that an orchestra's own loan lies on top of it.
fn bars_of(set: ShownSet, today: Date) -> List<Bar> {
  var bars = List<Bar>()
  if set.is_protected and set.marks is some(named) and named.marks.kept_until is some(until) {
    due_back = set.bookings.first_where(booking => booking.is_out)?.terms.until else today
    from = if due_back < today { today } else { due_back }
    if from <= until {
      bars.push(Bar { kind: :kept, who: named.orchestra_name, from, until })
    }
  }

  for booking in set.bookings {
    if booking.terms.keep_until is some(until) and booking.terms.until < until {
      bars.push(Bar { kind: :kept, who: booking.orchestra_name, from: booking.terms.until, until })
    }
  }

  for booking in set.bookings {
    (who, from, until) = (booking.orchestra_name, booking.terms.from, booking.terms.until)
    if booking.is_out and set.is_overdue {
      bars.push(Bar { kind: :late, who, from, until: today })
    } else {
      bars.push(Bar { kind: :loan, who, from, until })
    }
  }

  if set.marks is some(named) and set.returns_to is some(old_day) {
    for (from, until) in gaps_in(bars, today, old_day) {
      bars.push(Bar { kind: :held, who: named.orchestra_name, from, until })
    }
  }

  bars
}

// The runs of days from `first` through `last` that none of the bars covers.
fn gaps_in(bars: [Bar], first: Date, last: Date) -> List<(Date, Date)> {
  var gaps = List<(Date, Date)>(), from = first
  for bar in bars.sorted_by(bar => bar.from) {
    if last < bar.from { break }
    if from < bar.from { gaps.push((from, bar.from.plus_days(-1) else never)) }
    if from <= bar.until { from = bar.until.plus_days(1) else never }
  }

  if from <= last { gaps.push((from, last)) }
  gaps
}

// The twelve months that are in view. `end` is the day after them.
data Year { start: Date, end: Date }

fn months_after(day: Date, count: Int) -> Date { day.with_day(1).plus_months(count) else day }

// How far across the year a day starts, from 0 to 100.
fn Year.percent(self, day: Date, offset: Int = 0) -> F64 {
  length = dates.days_between(@start, @end)
  F64((dates.days_between(@start, day) + offset).clamp(0, length)) * 100.0 / F64(length)
}

// `wanted` outlines the days of a loan that's being decided.
pub view Timeline(work_sets: List<ShownSet>, wanted: Dates? = none) {
  live found = Server.calendar.today()
  live in_stock = work_sets.filter(set => not set.is_withdrawn)
  var months_moved = 0

  if @found is some(today) and not @in_stock.is_empty() {
    start =
      months_after(wanted?.from else today, @months_moved - if wanted is none { 0 } else { 2 })
    year = Year { start, end: months_after(start, 12) }
    <section>
      <header>
        <h2>"Calendar"</h2>
        <div class="row">
          for kind in Kind.all { <small class="legend {kind.name}">{kind.legend}</small> }
          if wanted is not none { <small class="legend wanted">"This loan"</small> }
          <button
            class="ghost icon"
            aria-label="Earlier"
            disabled={start <= today}
            on.click={@months_moved -= 6}
          >
            <Icon name={icons.chevron_left}/>
          </button>
          <button class="ghost icon" aria-label="Later" on.click={@months_moved += 6}>
            <Icon name={icons.chevron_right}/>
          </button>
        </div>
      </header>
      <div class="timeline" tabindex="0" role="group" aria-label="Calendar of sets">
        <Months year={year}/>
        for set in @in_stock {
          <Lane set={set} year={year} today={today} wanted={wanted}/>
        }
      </div>
    </section>
  }
}

view Months(year: Year) {
  <div class="months">
    for i in 0..12 {
      first = months_after(year.start, i)
      <small style.left="{year.percent(first)}%">
        {dates.month(first)}
        if i == 0 or first.month == 1 { " {first.year}" }
      </small>
    }
  </div>
}

view Lane(set: ShownSet, year: Year, today: Date, wanted: Dates?) {
  <strong>"Set {set.details.label}"</strong>
  <div class="lane">
    for i, bar in bars_of(set, today) key i {
      label = "{bar.kind.legend}: {bar.who}, {dates.span(bar.from, bar.until)}"
      <Stretch
        year={year}
        from={bar.from}
        until={bar.until}
        class="bar {bar.kind.name}"
        role="img"
        tabindex="0"
        aria-label={label}
        data-tip={label}
      >
        if bar.kind is :kept | :held { {bar.who} }
      </Stretch>
    }
    if wanted is some(days) {
      <Stretch year={year} from={days.from} until={days.until} class="wanted"/>
    }
    <Stretch year={year} from={today} until={today} class="today"/>
  </div>
}

// A box over some days, if any of them is in view.
view Stretch(year: Year, from: Date, until: Date, children: view(), ...div) {
  live left = year.percent(from)
  live width = year.percent(until, offset: 1) - @left

  if @width > 0.0 {
    <div style.left="{@left.round_to(2)}%" style.width="{@width.round_to(2)}%" ...>children()</div>
  }
}
