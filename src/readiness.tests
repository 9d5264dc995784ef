import ./helpers { plan_of }
import ./statements

fn reason_for(plan_text: Str) -> Reason? { why_unready(statements.parse(plan_text), 0) }

expect reason_for(each(plan_of("P", "B1=77"), "tray P 96\nsample P B1 77\n")) == :no_cutoff
expect reason_for(plan_of("P", "B1=77", cutoff: "1.501")) == :no_positive_control
expect reason_for(plan_of("P", "B1=77", cutoff: "1.500")) is none
expect reason_for("tray P 96\nsample P B1 77\ncutoff P 1000\n") is none
expect reason_for(each(plan_of("P"), plan_of("P", cutoff: "1000"), "tray Q 384\n")) is none
