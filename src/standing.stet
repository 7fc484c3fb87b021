// A laboratory's standing plan, whose targets each last for many quarters.
import json { Json }
import ./entries { Locus, Target, max_targets }
import ./names { Name }
import ./rounds { Quarter }

// `through` is the last quarter that it stands for.
pub data StandingTarget { locus: Locus, trait_name: Name, method: Name, through: Quarter }
pub StandingTarget is Json { trait_name as "trait" }

pub type StandingPlan = List<StandingTarget> where 1 <= it.size <= max_targets

pub fn StandingTarget.target(self) -> Target {
  claim result.locus == @locus and result.trait_name == @trait_name and result.method == @method

  Target { locus: @locus, trait_name: @trait_name, method: @method }
}
