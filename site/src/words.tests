expect any_of([:east]) == "E"
expect any_of([:east, :southeast]) == "E or SE"
expect any_of([:north, :northeast, :northwest]) == "NW, N or NE"
