// The sums behind a building's forecast, so that people can check them.
import server/backend { User }
import ./access
import ./state { State }
import ./usage { Span }

pub type Verdict = counted | unexplained_rise | may_have_been_dry

pub data Sum { span: Span, verdict: Verdict }

// Gives the newest first.
export query sums(user: User, db: State, id: Text) -> List<Sum> {
  history = db.recent_history(access.permit(db, user, id, :see))
  counts_dry_spans = history.usage()?.counts_dry_spans else true
  history.spans().reversed().map(span => Sum { span, verdict: verdict(span, counts_dry_spans) })
}

fn verdict(span: Span, counts_dry_spans: Bool) -> Verdict {
  if span.is_counted(counts_dry_spans) { return :counted }
  if span.used < 0 { :unexplained_rise } else { :may_have_been_dry }
}
