// An animal's comings and goings. None dies: when the sea doesn't suit it, it swims off.

// An animal is `emptying` its gut before it goes, so it takes no grain away with it.
pub type Presence = away | arriving | feeding | emptying | departing

// Animals come and go at this height above the bed, which is out of sight.
pub const far_above: F32 = 125

// `altitude` is the animal's height above the bed.
pub fn Presence.next(self, is_welcome: Bool, is_gut_empty: Bool, altitude: F32) -> Presence {
  claim if self is :feeding | :emptying and result is not :feeding | :emptying { is_gut_empty }
  claim if result == :feeding { is_welcome }

  match self {
    :away => if is_welcome { :arriving } else { :away }
    :arriving | :departing if is_welcome => if altitude < 1 { :feeding } else { :arriving }
    :arriving | :departing => if altitude > far_above { :away } else { :departing }
    :feeding | :emptying if is_welcome => :feeding
    :feeding | :emptying => if is_gut_empty { :departing } else { :emptying }
  }
}

pub fn Presence.is_swimming(self) -> Bool { self is :arriving | :departing }

// Only an animal that's on the bed may have a grain inside it.
pub spec fn Presence.may_carry(self) -> Bool { self is :feeding | :emptying }

// It's on its way out or gone, and is no further back along that way than it was.
pub spec fn Presence.has_withdrawn_since(self, earlier: Presence) -> Bool {
  match earlier {
    :feeding | :emptying => self is :emptying | :departing
    :arriving | :departing => self is :departing | :away
    :away => self == :away
  }
}
