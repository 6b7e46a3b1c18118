// Why a run can't start or go on, in the words that main prints.
pub data Failure { message: LogLine }
