import ./crew { Crew, Name }
import ./diary { Entry }
import ./route { Mile }

pub type Status = out | home | rescued

pub data Party {
  name: Name,
  crew: Crew,
  mile: Mile = 0,
  status: Status = :out,
  nights_stranded: Int = 0,
  diary: List<Entry> = [],
  has_news: Bool = false,  // Something has happened that should interrupt the player's march.
}

pub fn Party.write(edit self, day: Int, text: Str) {
  @diary.push(Entry { day, author: @name, mile: @mile, text })
}

pub fn Party.write_news(edit self, day: Int, text: Str) {
  @write(day, text)
  @has_news = true
}
