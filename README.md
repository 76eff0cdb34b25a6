# Control Punch Adjudicator

An HTTP service that checks orienteering runners' punches against their courses, ranks the valid
runs, and lets only the jury void a faulty control.
