wawawawawawawaddssssadDDdSDSDS
wwwawawawawassssDDdSDSDS
aaawwa.DawaDwwwwwdSSsssdSDSDS
wwwwwaawwwawasssssSawwaD.sswwaD.sswwwsssadsdDdDSDS
wwawawawawawawa.SdddwwdSDsssssSDSDS
wwwawawawa.dswaaaaawwdawS.daadddaawSSsdddSDSDsdSdsds
wwwwawaaawaSDwaSwSawasDw.dwdwwdwwddsssddddsSaaaSsssss
wwwwwaa.wawwdaaSSSSDsdSDSDS
wwwwwwdw.wawaddwwwwwsassdssSSSaSSSSSS
wwwwwwdw.wwawsdwwsaasdddsSSaaSSSSSS
wwwwwwdwwawa.ddwwsaassddSSaSSSSSS
wwwwwaawwwawwaww.wwaaasasasaddssddSSdddwddwsasssssSDSds
