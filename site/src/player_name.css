.player-name { display: inline-flex; max-width: 100%; vertical-align: top }
bdi { overflow: hidden; text-overflow: ellipsis; white-space: nowrap }
.player-name > span { flex: none; white-space: pre }
