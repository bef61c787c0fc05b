// A piece of work, such as a trench or a crane lift.
import ./notice { Summary }
import ./shape { Shape }

pub type WorkId = Text

pub data Plan { title: Text, description: Text, place: Shape, starts_at: Moment, ends_at: Moment }
  where starts_at <= ends_at

pub data Work { plan: Plan, revision: Int, is_canceled: Bool }

pub spec fn Work.is_summed_up_by(self, summary: Summary) -> Bool {
  summary.revision == @revision
    and summary.title == @plan.title
    and summary.starts_at == @plan.starts_at
    and summary.ends_at == @plan.ends_at
    and summary.is_canceled == @is_canceled
}

pub fn Work.summary(self) -> Summary {
  claim @is_summed_up_by(result)

  Summary {
    revision: @revision,
    title: @plan.title,
    starts_at: @plan.starts_at,
    ends_at: @plan.ends_at,
    is_canceled: @is_canceled,
  }
}

pub type Stage = planned | under_way | finished | canceled

pub fn Work.stage(self, now: Moment) -> Stage {
  if @is_canceled { return :canceled }
  if now >= @plan.ends_at { return :finished }
  if now >= @plan.starts_at { :under_way } else { :planned }
}

// Work that isn't open is a record of what happened, and neither it nor its notices change.
pub fn Work.is_open(self, now: Moment) -> Bool {
  claim result == (not @is_canceled and now < @plan.ends_at)

  @stage(now) is :planned | :under_way
}
