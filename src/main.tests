// Runs the real main on a simulated machine. The tests of what it does with a job are in
// end_to_end/, by subject.
import server/scenarios { CommandResult, run_command, start_command, write_file }
import ./end_to_end/expected { refused }
import ./end_to_end/jobs { Job }

// Runs the command on this job. `job_txt` is for a job.txt that a Job can't spell.
pub fn run_job(job: Job, job_txt: [u8]? = none) -> CommandResult {
  var result = CommandResult {}
  with_folder(job, job_txt, () => { result = run_command("job") })
  result
}

// The machine has just the job's own files, in a folder named job.
fn with_folder(job: Job, job_txt: [u8]? = none, scene: fn()) {
  text = job.text()
  scenarios.run(main, autostart: false, () => {
    write_file("job/job.txt", job_txt else text.bytes)
    write_file("job/stock.csv", job.stock)
    for driver in job.drivers {
      write_file("job/{driver.name}.frd", driver.frd)
      write_file("job/{driver.name}.zma", driver.zma)
    }

    scene()
  })
}

test "a folder that isn't there is refused" with scenarios {
  with_folder(Job {}, () => {
    expect run_command("nowhere") == refused("nowhere/job.txt: no such file or folder")
  })
}

test "lost output is reported" with scenarios {
  with_folder(Job {}, () => {
    process = start_command("job")
    process.close_output()
    expect process.wait_for_exit(1m) == 3
  })
}
