// Why a run stopped, with the message for the user. `main` gives each case its exit code.
import io

pub type Failure = track_kept(Text) | bad_input(Text) | output_lost(Text)

pub fn unreadable(error: io.Error) -> Failure { :bad_input(error.unquoted()) }

pub fn unwritable(error: io.Error) -> Failure { :output_lost(error.unquoted()) }
