// Runs that ended by themselves, in profiles and logs that don't say so.

import json

import ponder { Checkpoint, Profile, Stakes }

import ../src/following { empty, late }
import ../src/helpers { blank_profile, go, plan_for, profile_of, usual_stakes }

// What was saved of 1,000 `empty` runs and 1,000 `late` ones, before a profile knew which had
// ended.
const saved_without_endings = """
  \{"boundaries":[1],"run_count":2000,"moves":[
  \{"step":0,"from":0,"steps":1,"to":0,"runs":2000},
  \{"step":1,"from":0,"steps":1,"to":0,"runs":2000},
  \{"step":2,"from":0,"steps":1,"to":0,"runs":2000},
  \{"step":3,"from":0,"steps":1,"to":0,"runs":2000},
  \{"step":4,"from":0,"steps":1,"to":0,"runs":2000},
  \{"step":5,"from":0,"steps":1,"to":0,"runs":1000},
  \{"step":5,"from":0,"steps":1,"to":1,"runs":1000},
  \{"step":6,"from":0,"steps":1,"to":0,"runs":1000},
  \{"step":7,"from":0,"steps":1,"to":0,"runs":1000},
  \{"step":8,"from":0,"steps":1,"to":0,"runs":1000},
  \{"step":9,"from":0,"steps":1,"to":0,"runs":1000},
  \{"step":6,"from":1,"steps":1,"to":1,"runs":1000},
  \{"step":7,"from":1,"steps":1,"to":1,"runs":1000},
  \{"step":8,"from":1,"steps":1,"to":1,"runs":1000},
  \{"step":9,"from":1,"steps":1,"to":1,"runs":1000}]}
  """

test "an old saved profile still opens, and can learn more" {
  stakes = Stakes { ..usual_stakes, check_cost: 20 }
  var profile = json.decode<Profile>(saved_without_endings)
  plan = plan_for(profile, stakes)
  expect plan.advise(0, 0.0, :off) == go(6, 50, 26)

  for _ in 0..1000 {
    for job in [empty, late] { profile.learn(job.run_on(plan).checkpoints) }
  }

  :keep_going(wait) = plan_for(profile, stakes).advise(0, 0.0, :off) else panic("it stopped")
  expect wait.steps == 6 and 49.999998 <= wait.gain <= 50
}

test "in logs that keep only the step and the quality, finished runs don't pass for stopped ones" {
  stakes = Stakes { ..usual_stakes, check_cost: 20 }
  first = plan_for(blank_profile(2), stakes)
  runs = (List.filled(10, empty) + List.filled(10, late)).map(job => {
    job.run_on(first).checkpoints.map(seen => Checkpoint { step: seen.step, quality: seen.quality })
  })

  expect plan_for(profile_of(2, runs), stakes).advise(0, 0.0, :off) == go(6, 50, 26)
}
