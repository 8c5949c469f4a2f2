// A whole job, or as much of one as has been planned: its stages, end to end.
import ./scene { Scene }
import ./stage { Stage }
import ./stage_rules

pub type Job {
  pub readonly first: Frozen<Scene>,
  pub readonly stages: List<Frozen<Stage>>,
  pub readonly last: Frozen<Scene>,
}
  // Each stage begins just as the one before it left the yard and the train.
  claim every i, stage in @stages {
    identical(stage.before, if i == 0 { @first } else { @stages[i - 1].after })
  }
  claim identical(@last, if @stages.last() is some(stage) { stage.after } else { @first })
  // However many stages there are, no vehicle is lost or doubled.
  claim stage_rules.keeps_every_vehicle(@first, @last)

pub fn Job.new(scene: Frozen<Scene>) -> Job { Job { first: scene, stages: [], last: scene } }

pub fn Job.then(self, take stage: Stage) -> Job {
  proved require identical(stage.before, @last)

  Job { first: @first, last: stage.after, stages: @stages + [Frozen.of(stage)] }
}

// Setting off after coupling or uncoupling begins a new route, so it isn't a reversal.
pub fn Job.reversal_count(self) -> Int {
  @stages.sum(stage => stage.route()?.reversal_count() else 0)
}

pub fn Job.distance(self) -> Int { @stages.sum(stage => stage.route()?.distance() else 0) }
