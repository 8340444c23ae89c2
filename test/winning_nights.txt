wawawawawawawaddssssad dd d sdsds
wwwawawawawassss dd d sdsds
aaawwa. d awa d wwwwwd ss sssd sdsds
wwwwwaawwwawasssss s awwa d .sswwa d .sswwwsssadsd d d dsds
wwawawawawawawa. s dddwwd sd sssss sdsds
wwwawawawa.dswaaaaawwdaw s .daadddaaw ss sddd sdsd sd s dsds
wwwwwwddwa s a s aaaawwwwdw. s w. s ..wwddsssdd ss a sss sss
w wwwwaa w.aw.. s w s dadwa s .w wd sssss sdsds
wwwwwwdwwa.dawdwswsaasaawwawwaaasssssdsdsdsdsdsdsds
wwwwwwdwwa.dawdwswsaaddwwwwwsasdsss sss assssss
wwwwwwdwwww.wwwadsssasasdd ss a ssssss
wwwwwwdw.dawddsaawawasasssss sdsds
