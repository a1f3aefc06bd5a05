../../../en/seas/2x/storm.svg