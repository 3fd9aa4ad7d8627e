// All of the animals, and how many of them the sea can keep.
import shading
import ./cucumber { Cucumber }
import ./digestion { Digestion }
import ./oxygen { Oxygen }
import ./record { Kind }
import ./seabed { GutId, Seabed }
import ./worm { Habit, Worm }

const cucumber_count = 6
const worm_count = seabed.gut_count - cucumber_count

// A cycle of seven mixes the habits across the bed. With five, each would get its own stretch,
// because every fifth worm has nearly the same home.
const habits: [Habit; 7] = [:rambler, :lifter, :burier, :burier, :rambler, :lifter, :burier]

// The viewer has one of the `switches` for each kind. `plenty` follows the food supply slowly, from
// 0 to 1. There's one of `digestions` for each gut.
pub type Fauna {
  pub readonly cucumbers: List<Cucumber>,
  pub readonly worms: List<Worm>,
  pub readonly switches: [Bool; 4] = [true; 4],
  plenty: F32 = 0,
  digestions: List<Digestion> = List.filled(seabed.gut_count, Digestion()),
} where digestions.size == seabed.gut_count
  // Each gut belongs to just one animal.
  claim @cucumbers.size == cucumber_count and every k, cucumber in @cucumbers { cucumber.gut == k }
  claim @worms.size == worm_count and every k, worm in @worms { worm.gut == cucumber_count + k }

// An animal that's swimming or has gone has no grain inside it.
pub spec fn Fauna.takes_nothing_away(self, bed: Seabed) -> Bool {
  (every cucumber in @cucumbers {
    cucumber.presence.may_carry() or bed.guts[cucumber.gut].is_empty()
  }) and every worm in @worms { worm.presence.may_carry() or bed.guts[worm.gut].is_empty() }
}

// No animal of a kind that's switched off is feeding, has come any nearer or has swallowed a grain.
pub spec fn Fauna.keeps_off_kinds_out(self, was: Fauna, bed: Seabed, bed_was: Seabed) -> Bool {
  (every k in 0..cucumber_count { @keeps_cucumber_out(k, was, bed, bed_was) })
    and every k in 0..worm_count { @keeps_worm_out(k, was, bed, bed_was) }
}

spec fn Fauna.keeps_cucumber_out(self, k: Int, was: Fauna, bed: Seabed, bed_was: Seabed) -> Bool {
  (now, before) = (@cucumbers[k], was.cucumbers[k])
  was.is_on(:cucumber)
    or (now.presence.has_withdrawn_since(before.presence)
      and bed_was.guts[before.gut].ends_with(bed.guts[before.gut]))
}

spec fn Fauna.keeps_worm_out(self, k: Int, was: Fauna, bed: Seabed, bed_was: Seabed) -> Bool {
  (now, before) = (@worms[k], was.worms[k])
  was.is_on(before.habit.kind)
    or (now.presence.has_withdrawn_since(before.presence)
      and bed_was.guts[before.gut].ends_with(bed.guts[before.gut]))
}

pub fn Fauna.new(seed: Int) -> Fauna {
  Fauna {
    cucumbers: List.filled_by(
      cucumber_count,
      k => Cucumber(if k % 2 == 0 { :sea_pig } else { :sail_tail }, k, seed),
    ),
    worms: List.filled_by(worm_count, k => Worm(habits[k % habits.size], cucumber_count + k, seed)),
  }
}

pub fn Fauna.is_on(self, kind: Kind) -> Bool { @switches[Int(kind)] }

pub fn Fauna.switch(edit self, kind: Kind, is_on: Bool) { @switches[Int(kind)] = is_on }

// Half of the animals stay in a lean sea, and food brings the rest. The later ones also need more
// oxygen, so the crowd thins as it runs low. Each keeps its rank, so none comes in the place of a
// kind that's switched off.
fn Fauna.welcomes(self, kind: Kind, rank: Size, count: Size, oxygen: Oxygen) -> Bool {
  claim if oxygen.level <= 15 and count > 0 { not result }

  if not @is_on(kind) { return false }
  share = F32(rank) / F32(count)

  // Plenty never quite falls to 0, so the line is drawn just short of a half.
  share < 0.49 + @plenty * 0.51 and F32(oxygen.level) > 15 + share * 60
}

fn Fauna.is_overdue(self, gut: GutId) -> Bool { @digestions[gut].is_overdue() }

pub fn Fauna.step(edit self, edit bed: Seabed, oxygen: Oxygen, seconds: F32) {
  claim bed.preserves(old bed) and bed.fallen == (old bed).fallen
  claim if (old bed).is_still() { identical(bed, old bed) }
  claim if (old self).takes_nothing_away(old bed) { @takes_nothing_away(bed) }

  // When the page says that nobody is stirring, no animal has touched the bed, or holds a grain.
  claim if @digging_count() == 0 { identical(bed, old bed) }
  claim if @digging_count() == 0 and (old self).takes_nothing_away(old bed) {
    every gut in bed.guts { gut.is_empty() }
  }

  // No animal feeds in water that has almost no oxygen.
  claim if oxygen.level <= 15 {
    (every cucumber in @cucumbers { cucumber.presence != :feeding })
      and every worm in @worms { worm.presence != :feeding }
  }

  claim if oxygen.level <= 15 { bed.has_swallowed_nothing_since(old bed) }

  // A kind that's switched off only puts back what it has, and any that has gone stays away.
  claim before Seabed.let_animal_dig(_, kind, acts) {
    (old self).is_on(kind) or every act in acts { act is :pass(_, _) }
  }

  claim @keeps_off_kinds_out(old self, bed, old bed) and @switches == old @switches

  @plenty =
    shading.mix(@plenty, shading.smoothstep(60, 600, F32(oxygen.total_food())), seconds * 0.15)
  @keep_cucumbers_apart()

  // An animal whose meal is overdue stops feeding and casts it, as if it were about to leave.
  for gut, edit digestion in @digestions { digestion.watch(bed.guts[gut], seconds) }
  for k in 0..@cucumbers.size {
    invariant identical(bed, old bed) or any j in 0..k { @cucumbers[j].presence.may_carry() }
    invariant every gut in k..seabed.gut_count { bed.guts[gut] == (old bed).guts[gut] }
    invariant every j, before in old @cucumbers {
      if j < k {
        @keeps_cucumber_out(j, old self, bed, old bed)
      } else {
        @cucumbers[j].presence == before.presence
      }
    }

    is_welcome =
      @welcomes(:cucumber, k, @cucumbers.size, oxygen) and not @is_overdue(@cucumbers[k].gut)
    bed.let_animal_dig(:cucumber, @cucumbers[k].step(bed, oxygen, is_welcome, seconds))
  }

  for k in 0..@worms.size {
    invariant identical(bed, old bed)
      or (any cucumber in @cucumbers { cucumber.presence.may_carry() })
      or any j in 0..k { @worms[j].presence.may_carry() }
    invariant every gut in cucumber_count + k..seabed.gut_count {
      bed.guts[gut] == (old bed).guts[gut]
    }

    invariant every j in 0..cucumber_count { @keeps_cucumber_out(j, old self, bed, old bed) }
    invariant every j, before in old @worms {
      if j < k { @keeps_worm_out(j, old self, bed, old bed) } else { identical(@worms[j], before) }
    }

    kind = @worms[k].habit.kind
    is_welcome = @welcomes(kind, k, @worms.size, oxygen) and not @is_overdue(@worms[k].gut)
    bed.let_animal_dig(kind, @worms[k].step(bed, oxygen, is_welcome, seconds))
  }

  // Every gut has an owner.
  prove every gut in 0..seabed.gut_count {
    gut == if gut < cucumber_count { @cucumbers[gut].gut } else { @worms[gut - cucumber_count].gut }
  }
}

fn Fauna.keep_cucumbers_apart(edit self) {
  claim every k, cucumber in @cucumbers { cucumber.presence == (old @cucumbers)[k].presence }

  walkers =
    @cucumbers.filter(cucumber => cucumber.presence == :feeding).map(cucumber => cucumber.at.x)
  for edit cucumber in @cucumbers {
    for x in walkers { cucumber.give_way(x) }
  }
}

// Those that are emptying their guts count too, since they put old grains on top of new ones.
pub fn Fauna.digging_count(self) -> Int {
  @cucumbers.count(cucumber => cucumber.presence is :feeding | :emptying)
    + @worms.count(worm => worm.presence is :feeding | :emptying)
}

pub fn Fauna.digging_count_of(self, kind: Kind) -> Int {
  if kind == :cucumber {
    return @cucumbers.count(cucumber => cucumber.presence is :feeding | :emptying)
  }

  @worms.count(worm => worm.habit.kind == kind and worm.presence is :feeding | :emptying)
}

// The four switches' counts add up to the heading's.
pub proof fn counts_each_animal_once(fauna: Fauna) {
  claim fauna.digging_count()
    == fauna.digging_count_of(:cucumber)
      + fauna.digging_count_of(:lifter)
      + fauna.digging_count_of(:burier)
      + fauna.digging_count_of(:rambler)
}

pub fn Fauna.feeding_count(self) -> Int {
  @cucumbers.count(cucumber => cucumber.presence == :feeding)
    + @worms.count(worm => worm.presence == :feeding)
}
