card,expansion,face,back,text,hidden_deck
Harbour,base,harbour.svg,,no,
Feast,base,feast.svg,event-back.svg,face,events
Storm,seas,storm.svg,sea-event-back.svg,face,events
Kraken,seas,kraken.svg,,no,
