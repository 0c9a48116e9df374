import ./station { Station }

// The readings of several stations. `start` and `end` are the times of the first and the last.
pub data Recording { title: Text, stations: List<Station>, start: Moment, end: Moment }
  where stations.size > 0 and start <= end
