// A piece of work, such as a trench or a crane lift.
import ./notice { Summary }
import ./shape { Shape }

pub type WorkId = Text

pub data Plan { title: Text, description: Text, place: Shape, starts_at: Moment, ends_at: Moment }
  where starts_at <= ends_at

pub data Work { plan: Plan, revision: Int, is_canceled: Bool }

pub fn Work.summary(self) -> Summary {
  Summary {
    revision: @revision,
    title: @plan.title,
    starts_at: @plan.starts_at,
    ends_at: @plan.ends_at,
    is_canceled: @is_canceled,
  }
}
