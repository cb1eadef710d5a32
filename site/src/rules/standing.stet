// A report as it stands: what its verdicts found, and any cutoffs that were adopted on it.
import ./levels { Cutoffs }
import ./report { Report }

// Whatever goes by the verdicts alone is given just the report.
pub data Standing { report: Report, adopted: Cutoffs? }

// These are the cutoffs that the report leads with.
pub fn Standing.cutoffs(self) -> Cutoffs { @adopted else @report.proposal.cutoffs }
