// A disk that fails in the middle of a command, for tests to use.
import system { FakeDisk }

with Fs, Disk, FileInfo, FileControl = FakeDisk.new()

pub type Countdown = Int where 0 <= it <= 40

// An update outlasts a countdown, so that may start later.
pub type Lap = Int where 0 <= it <= 4

pub type Fault = failed_change | failed_syncs | full_disk | power_cut

// What happens between one command and the next.
pub type Pause = short | cache_dropped | restart

pub data Mishap { fault: Fault, countdown: Countdown, pause: Pause, seed: u8 }

// Runs a command, which has to catch what any mishap makes it fail with.
pub fn with_mishap(planned: Mishap?, command: fn(), lap: Lap = 0) {
  mishap = planned else return command()
  Disk.garbles_torn_writes = true
  countdown = lap * 41 + mishap.countdown
  match mishap.fault {
    :failed_change => Fs.failing_changes = [countdown]
    :failed_syncs => Disk.syncs_before_failure = countdown / 3
    :full_disk => Fs.free_bytes = countdown * 1000
    :power_cut => Disk.power_loss_after = countdown
  }

  command()
  Fs.failing_changes = []
  Disk.syncs_before_failure = none
  Disk.power_loss_after = -1
  Fs.free_bytes = 1 << 30
  if mishap.fault is :power_cut or mishap.pause is :restart { Disk.restart(mishap.seed) }
  if mishap.pause is :cache_dropped { Disk.drop_cache() }
}
