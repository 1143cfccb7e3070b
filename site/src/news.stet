// Gathers the events of one step, which the commentator tells together.
import ./clock { Tick }
import ./highlights { Event, Highlight }

pub data Bulletin { tick: Tick, headline: Event, others: List<Event> }

// The news that's up at a tick. There's none before the touchdown.
pub fn latest(script: [Highlight], tick: Int) -> Bulletin? {
  claim (result is none) == (every told in script { told.tick > tick })

  // It's never early, and stays up until the next step that has an event.
  claim if result is some(news) {
    news.tick <= tick and every told in script { told.tick <= news.tick or told.tick > tick }
  }

  // It has all of its step's events, once each, and no others.
  claim if result is some(news) {
    is_permutation(
      [news.headline] + news.others,
      script.filter(told => told.tick == news.tick).map(told => told.event),
    )
  }

  // The result is never clipped for other news, and a change of lead only for the result.
  claim if result is some(news) {
    every clipped in news.others {
      (clipped is not :wins(_) | :dead_heat or news.headline is :wins(_) | :dead_heat)
        and (clipped is not :takes_lead(_)
          or news.headline is :wins(_) | :dead_heat | :takes_lead(_))
    }
  }

  step = try script.filter(told => told.tick <= tick).map(told => told.tick).max()
  var events = script.filter(told => told.tick == step).map(told => told.event)
  headline = events.remove(biggest(events))
  Bulletin { tick: step, headline, others: events }
}

fn biggest(events: [Event]) -> Int {
  events.find_where(event => event is :wins(_) | :dead_heat)
    else events.find_where(event => event is :takes_lead(_))
    else (events.size - 1)
}
