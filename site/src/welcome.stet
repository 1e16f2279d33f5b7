// What a visitor sees: an example of the chart, beside the sign-in form.
import ../../share/horizon { Horizon }
import ../../share/outcome { Outcome }
import ../../src/catalog { JournalId }
import ../../src/outlooks { Outlook, Stretch, Verdict }
import ./sign_in { SignInForm }
import ./year_strip { Axis, AxisLabels, Legend, YearStrip }

const axis = Axis { first: 1985, horizon: Horizon.today(2025) }

fn stretch(first: Int, last: Int, outcome: Outcome, contract: Str) -> Stretch {
  reads = List.filled_by(last - first + 1, i => (first + i - 1975).pow(2))
  Stretch { first, last, verdict: Verdict { outcome, contract }, reads }
}

fn example() -> Outlook {
  lost = stretch(2001, 2011, :lost, "Big deal")
  Outlook {
    id: JournalId(0),
    title: "An example",
    subject: "",
    stretches: [
      stretch(1985, 2000, :subscribed, "Archive"),
      copy lost,
      stretch(2012, 2025, :owned, "Big deal"),
    ],
    new_issues: lost.verdict,
    years_lost: lost.reads.size,
    reads_lost: lost.reads.sum(),
  }
}

pub view Welcome() {
  <main class="welcome">
    <div class="stack">
      <h1>"What survives a cancellation?"</h1>
      <p>
        "The library has to cut its journal subscriptions. See which years of which journals readers would lose, and propose a gentler way to save the money."
      </p>
      <div
        class="card stack"
        role="img"
        aria-label="An example of a journal's years, kept and lost"
      >
        <AxisLabels axis={axis}/>
        <YearStrip outlook={example()} axis={axis}/>
        <Legend horizon={axis.horizon}/>
      </div>
    </div>
    <SignInForm/>
  </main>
}
