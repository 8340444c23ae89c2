wawawawawawawaddssssadDDdSDSDS
wwwawawawawassssDDdSDSDS
aaawwa.DawaDwwwwwdSSsssdSDSDS
wwwwwaawwwawasssssSawwaD.sswwaD.sswwwsssadsdDdDSDS
wwawawawawawawa.SdddwwdSDsssssSDSDS
wwwawawawa.dswaaaaawwdawS.daadddaawSSsdddSDSDsdSdsds
wwwwwwddwaSaSaaaawwwwdw.Sw.S..wwddsssddSSaSSSsss
wWWWWAAw.aw..SwSdadwaS.wWDsssssSDSDS
wwwwwwdwwa.dawdwswsaasaawwawwaaasssssdsdsdsdsdsdsds
wwwwwwdwwa.dawdwswsaaddwwwwwsasdsssSSSassssss
wwwwwwdwwww.wwwadsssasasddSSaSSSSSS
wwwwwwdw.dawddsaawawasasssssSDSDS
