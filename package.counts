@./arbiter
=Arbiter_add_group#20feb7d4 4aa9714b 2048 abc380abc380000001abc380000080000001000001
=Arbiter_add_process#a55b92ee 9464f61e 8192 abc380abc38000017dcad97f00010185ea7f10dd809acb80000001000001
=Arbiter_choose_victim#8ac14bbb ad5a2843 131072 00018010dd85585b8410dd876b568610dd8600015f7d978610dd8600018600025fcdcb017d975f00015f0002863e8086000175585b86585b84000080
=Arbiter_drop#7b38ec93 8b4d225c 2097152 43af8010dd87000180a23b8710dd873e8087b7ab860001010001869f568000017d00017f00010100010110dd80ec7a0100018075c2806c6d809f568000017d00017f00010100010110dd805de0010002011b740100010100010100018010dd815c3f7f00027f10dd7a00017f00017a98d47a00017a00017400010100010100017a10dd7e00017a00027d00017d00010110dd802a927e30597e00000187ea8000017d00017f00010100010100018010dd8221228000017f00017900010100010100018010dd8000018010dd014039016d3d800db4800001010001803e808000018000010100018010dd8256ed800001013b958000017f000179000101000101594f803e8072585b7263758010dd80585b01fcd9803e8073585b73abc38065328000018000027a585b7900017a10dd80585b0147ed80000180000201585b010001012bdd80ca180100018000018700000110dd800001795464803e8073585b73dd328000017f00027b585b7a00017be73f80000180000201585b010001012bdd80ca1801000180000080
=Arbiter_drop_oldest#9d24acc8 3ea73f0f 65536 585b801b74831b748a1b74897d4389bb3485000189585b821b748ac64189000080
=Arbiter_exit#77184fb6 f1560331 8192 abc380585b80abc38d585b8d139480000001
=Arbiter_find_group#33cbafbc 226fa55c 262144 abc380000080000001
=Arbiter_find_living#41da3eb3 d8eaadcd 67108864 abc380d26080000001000080000001
=Arbiter_find_page#0d093004 316e45ee 33554432 2c55801b74807da6803e808000018000016d00010110dd803e80809f567b00017500017b00017200010110dd7b324c724e747b00027b00018000010100016d10dd8000008000006d
=Arbiter_find_process#5f60cee1 65965512 67108864 3e8080000080000001
=Arbiter_has_process#82867117 7b938d9c 67108864 909d801b748000018000010110dd80253e80000080
=Arbiter_kill#0d6a587e 88b452af 2048 9a28800001804f3980abc38a585b8a000080
=Arbiter_may_kill#047f0de2 c9104190 2097152 5c3f8000026f0000802a326f
=Arbiter_private_within#76174ff6 3679e2bd 2097152 c83b806f9480000001
=Arbiter_process_handle#d1e0ec45 d46542e1 16777216 321180
=Arbiter_reclaim#27a72070 aca8a360 262144 d15a80cb1080cb1080baff801b7401a0d001dbd301585b8010dd821b7484abc3842c38831b7480585b7d000180cb1080b78280000001
=Arbiter_recount#9379afc5 36b2dcf3 2048 abc380653280000180000279585b7900017910dd80585b01abc3806fa580000180000201585b0100010110dd80585b80000080
=Arbiter_release#b10cf2ed 907d448f 8388608 10dd80a7ca7f00010100017f00017200010110dd7f5c3f72585b719e0e7200017f10dd7fa3b87f2122790001010001790001010001010001796e577fc93b79b4567e00017f594f7f3e8076585b763e917f585b7d3e80809f567f00017d00017c00015f00010110dd7f10dd7d5c255f00017d00017f00017d5c3f8075c2806c6d7d9f568000017f00017d00017100010110dd805de0710002711b740100017100010100018010dd815c3f7d00027d10dd7d00017a00017c98d47c00017b00017700010100010100017c10dd8000017b00027f00017c00017d0004808d287d3d2c7d43af6700017d0000012a927e7dad7e00000100018000028087ea7d00017d00010100015f00010100017d10dd7d21220100010100010100010100010100010110dd7d00017d10dd5f40395f6d3d7d585b013e807d00017b00017a00017d10dd7d8afa01000101000101000101000101594f013e8001585b0163750110dd7d585b5ffcd97d3e8078585b78abc37d65327d00017d000272585b7200017210dd7d585b5d47ed7d00017d000201585b010001012bdd7dca187100017d000080000001000001
=Arbiter_release_all#70816b61 ffda3ade 1048576 585b8010dd89000180a23b8910dd893e808980f4883e808500017e9f568500018000018000016500018310dd85ec7a8300018210dd85585b8500018500018910dd8000017d54647e3e807d585b7cdd327e00017e000267585b67000167e73f7e00017e000201585b010001012bdd7eca187b00017e000080
=Arbiter_release_page#aaa51f53 c0dcf687 16777216 abc380abc3803e8080abc380759d800001019eef803e8072585b58dd328000017f000275585b74000175e73f80000180000201585b010001012bdd80ca1854000180000180abc37b3e80780001783e80790001019f567900010100017900016b00010100017910dd7a6e577a0001793b957500010100017500010100010100017510dd6babc36b00016b00010100010110dd7b585b7b000080000001000068000001
=Arbiter_relieve#ad11f5d8 78b506cc 262144 12168000006a12168000007cabc37f2a327200007f
=Arbiter_share_page#c51e7614 e97b34e5 8388608 abc380abc380abc3803e80010001013e808000017f9f567c00017700017b00017600010100017c10dd7e6e577c0001773b957b00017b00017700010100010100017b10dd7cabc37600017500017200017b10dd800000783e80803e80808a397f75c27b6c6d7b6b177b00017700017b00017200010110dd7b5de0720002721b740100017200010100017b10dd7b5c3f7b00027b10dd0100017b00010198d46400016300016100010100010100016410dd7700010100027700017700010100047b8d2801af59010000012a927730597700000100017bc27180000101779b01779b01779b80a86480585b74d8a3806852809f567b00017700017b00017200010100017b10dd7d52f57b00017b00017600010100010100017b10dd7b10dd7b43af72003780000101779b80779b01779b0110dd80c93b7b9c2d7f585b80000080000001000001000001000001000001000071000001
=Arbiter_strip#ba39e8ce 39650d08 262144 75c2806c6d7f9f568000017e00017e00017200010110dd805de0720002011b740100010100010100018010dd815c3f7e00020110dd0100010100010198d47e00017e00017200010100010100017e10dd8000010100028000010100018010dd8087ea8000017e00017e00017200010100018010dd8121227e00017e00017200010100010100017e10dd8000018010dd724039726d3d800db47f00010100017f3e808000010100018000018010dd8156ed7e0001013b957e00017e000172000101000101594f7e3e806f585b6f63757e10dd80585b72fcd9803e8076585b76abc380653280000180000275585b7300017510dd80585b7247ed80000180000201585b010001012bdd80ca1873000080000001000001
=Arbiter_strip_abandoned#42f2e884 60f708a0 262144 00018012168210dd81000181abc381630e71585b81cb1080b78280000001
=Arbiter_take_page#03ccb3fb b6e75185 67108864 abc3807a9880abc37700017039188010dd803e8070d2606c00005dcad96cabc36000010139186c10dd6c0000012a326f75e080000180000201585b01000101abc38000017fcad97b00010185ea7b10dd80a86480585b74d8a38077c580b02a8000027a585b7700017a000080000001000001000001
=Arbiter_take_page#793d8253 b6e75185 64 abc3807a9880abc37400010139188010dd803e8001d26001000001cad901abc30100010139180110dd010000012a320175e080000180000201585b01000101abc380000101cad98000010185ea8010dd80a86480585b74d8a38077c580b02a01000280585b01000180000080000001000001000001
=Arbiter_usage#146f60dc 9f56ef05 262144 abc3802a3280000001
=Arbiter_withdraw_all#214e8d92 1cf2ffe3 65536 585b8010dd8c000180a23b8c10dd8c3e808cb7ab8b00010100018b3e80860001019f568600018100018300010100018410dd86ec7a8400018410dd8655f5866c6d859f568600018100018500017900010110dd865de0790002791b740100017900010100018610dd885c3f8600028410dd8400017f00018398d48500018500018000010100010100018510dd86000183000284000180000183000486585b832a92847dad8400000100018600000100018600018c10dd800001645464803e807a585b7add3280000180000272585b6f000172e73f80000180000201585b010001012bdd80ca187e000180000080
@./bench/host
=Host_add_tenant#3e240150 f5712277 512 82af80000280c64180abc3800001801b7484abc3830001831b7487000286f9268000028600017700028600017e000186000186abc386bb3486000001bb3483000001000080000001
=Host_empty#438e7633 7d033f4b 1 000180abc38cabc38c00018c0000010001801b749aabc39abb349a000001abc380abc380000080000001000001
=Host_exit#7e4439d0 354a78c2 8192 abc380b2a980000001
=Host_fill#370740dd c9010546 1 0001801b748e00018e1b74a879aca81b74b07044b0bb34b0000001bb34a854c88ebb348e000080
=Host_new#13bf6f75 0e194b1a 1 ec7180af29800001801b748cabc38cbb348c000001f587801b7487abc3870001871b7494abc394bb3494000001bb3487000001000080000001000001
=Host_page_to_share#784fab9d 0a564515 8388608 7ee080618d7670b680abc380abc37d00007c2a327f
=Host_read_usage#ad91ac48 4ab60c59 64 0001801b7498abc398c64198000001000080
=Host_release_page#e38052b5 8a451864 16777216 447980585b80585b7910dd8000017fabc37c00017cabc380b2a98010dd6800006800000100006f
=Host_replace#312cdc62 445d806e 4096 174f8015837babc37f00017fabc380000080000001000001
=Host_run#a4ed8334 d07522d1 1 0001801b74ab5175ab1b74b5d15ab5abc3af0001af0000011b74b510ddb20011b40001b40000018ef6b20001b20001b5bb34b500000124d7ab10dd98abc3980001980000010001ab1b74ab93a2abf0809d0001ab10ddabcb10ababc394585b94000001cb10ababc38d81eb8d0000010001ab000080
=Host_share_page#cada8457 dd80b7f8 8388608 abc3808d26805b578010dd7810dd78000078000001000071
=Host_start#0dcd3a09 2e79ec09 8192 94df80f1a080000001
=Host_take_page#9aef3bff be224510 67108864 174f8010dd7f00017f00017dabc38010dd8000017f00017d00028000017f00017d000280585b7f585b7da9598081eb6f10dd809c9062000162000001000080
=Recent_pick#ebd82787 ab8ad26d 8388608 10dd8000007942ee80
=Recent_pop#447ca536 1c53ffbe 33554432 10dd8000007bf11f7fb86f7f000001
=Recent_push#24bd0b65 b7300cde 67108864 bf4380cdd680000001
=Tally_note#a41350a2 6ed1e508 67108864 2e5680
=Tally_note_event#e11db1a9 83f01a31 33554432 000480ddc280ddc27ab2cf64000080000001
@./core/chains
=Chains_detach#5ef97a55 2e6636cb 524288 25ba80
=Chains_first#089c8d1a e0f5746c 8388608 36cc80
=Chains_join#d970bb69 c1b36d28 4194304 8ab080
=Chains_next#8d57d616 8ce27b02 16777216 41b08000007f00007d
=Chains_push#84a5075e 1cc9d33d 1048576 b19580
=Chains_remove#e74c9580 5d34a431 2097152 1c8480
@./core/groups
=Groups_abandoned_within#54ac63fa 56492370 524288 053380
=Groups_add#74fbeb29 48601fed 2048 abc380000101cad98000010185ea8010dd80e6248086b98000017c00017f585b8010dd84ec7d832a3280000001000001
=Groups_add_charge#605745de c68c03be 2097152 00018010dd85ec7d84000080
=Groups_add_charge_closure#873c046d 057ad1ed 8388608 9dac80b78280000001
=Groups_add_closure#a2374cb2 ea0621ff 8192 b2a980
=Groups_available#6fb078f1 c61cb647 1048576 61c780
=Groups_common_depth#12e18cb7 a3aa5671 8388608 000180a3b8817c327f585b7d585b7d00017f2a3280
=Groups_count_abandoned#9c1950f7 c68c03be 4096 00018010dd85ec7d84000080
=Groups_count_abandoned_closure#73cde323 7b7977a6 16384 043b80
=Groups_depth#c275c5dc d46542e1 33554432 321180
=Groups_disposable#96594869 56492370 2097152 053380
=Groups_drain#78ec0e1f f0a04b74 262144 b7c1802a327600018010dd8543af84000080
=Groups_drain_all#524d5f2e 0e2a2d91 8192 000180abc3905bdb90000080
=Groups_find#54418eee 89bc05b7 262144 909d801b748000018000010110dd8010dd80000080000001
=Groups_first_child#bae8d289 4f99c18e 524288 2a3280
=Groups_handle#d81aa890 d46542e1 131072 321180
=Groups_headroom#f6586b74 d98b7008 8388608 e66c80
=Groups_is_within#7ef86d13 ad6de711 4096 000180a3b8826e5780000180000001000080
=Groups_limit#7b6d1b99 d46542e1 262144 321180
=Groups_next_sibling#94b07909 4f99c18e 524288 2a3280
=Groups_next_within#eba9817b d0943482 4194304 abc38000007ca3b880abc37f00007e585b7c00007c
=Groups_parent#49f66cb4 cbd8b4ed 8388608 6e5780000080000001
=Groups_restock#5400109f 3a96f951 2097152 abc38082517b00007a585b77736e8000017c00027f585b7f00017f000080
=Groups_return_stock#095b6e33 0975c482 262144 a44c80
=Groups_settle#c1e03cff f17d5652 4194304 5c3f80c93b7f10dd83732f8357198300000100007f00007d
=Groups_spare#cfb333b4 56492370 524288 053380
=Groups_tightest#a6daf779 137025ce 2097152 585b80cad984121683000180000183000080
=Groups_usage#c98b8304 829e1317 262144 40398010dd85c49484000080
@./core/ledger
=Ledger_claim_buffer#5d6bf53b e8efed3b 1048576 dda080cad9803e8080000074585b80bc3d801b7484585d84bb3483000080
=Ledger_close#5cd20a9a ea0e423e 1048576 6e57800000736e5780585b7116f380585b74000180000080
=Ledger_compact#08c348c1 57a68e68 65536 00018048788a821c8a1b748a1ff38a585b8900018a1b7480000180000162000080
=Ledger_entries#64f34b7b d46542e1 4194304 321180
=Ledger_first_block#6a7da501 4f99c18e 16384 2a3280
=Ledger_free#2306af8c 46b9ae7c 1048576 5c1f80
=Ledger_group#76e78ed3 d46542e1 16777216 321180
=Ledger_is_linked#8956a5c2 7f5dd8fb 67108864 302080
=Ledger_is_open#9e81b256 84a2a411 2097152 c0d480c7c679000080
=Ledger_is_queued#8458dc2c 7f5dd8fb 4194304 302080
=Ledger_is_released#f3c43c86 7f5dd8fb 33554432 302080
=Ledger_linked#f2e591d1 cd6c7ed5 2097152 511080
=Ledger_mark_linked#f4274f56 c9dc94bc 16777216 12e680
=Ledger_mark_released#d1d27c12 c9dc94bc 4194304 12e680
=Ledger_move_out#62d2b7d9 45188066 1048576 abc380585b7804a280585b5b000180000080
=Ledger_next_block#24f51f17 4f99c18e 2097152 2a3280
=Ledger_open#90b81228 c8c5f443 1048576 82518000017bcad97f00010185ea7f10dd80eb01800001805ff674b93280000001
=Ledger_pack#40f3f248 7d88fe7b 2097152 80628071997e00017e10dd8800017ea23b8810dd88bae68867e380
=Ledger_prefetch_block#db34b447 5d07e427 16777216 baeb80
=Ledger_process#9dca5b39 d46542e1 67108864 321180
=Ledger_queued#e74d50d2 cd6c7ed5 16777216 511080
=Ledger_retire#154d426a 7de4d8f2 8192 585b80abc38b585b8b000080
=Ledger_unlinked#9ee4444b 0ee6f424 2097152 265980
=Ledger_unmark_queued#819658bb 4ba29d63 2048 adc880
=Place_bit#11b5561b bd34d070 134217728 516380
=Place_is_in#ec2b1791 fc4465dd 134217728 b0ba80
=Place_span#32068319 4f99c18e 33554432 2a3280
=Span_includes#9bafa8fd 4f99c18e 33554432 2a3280
=Span_size#c9b70e39 8744521c 134217728 20ef80
=position#8e1c9215 1d03c62d 33554432 e9dd80
@./core/pages
=Detail_page#f2d749ab 91aaf714 262144 909d80c7c680000001
=Pages_abandon#6b4a78c3 0c2f7156 2048 0be780
=Pages_can_add_share#1e070e18 ac272f4a 8388608 dc7c80
=Pages_detail_for#7ebde887 1050271c 65536 a7ca8000017500017200018000010110dd80000080abc376000176cad96e00010185ea6e10dd7640397610dd7721227400017200017100010100010100017410dd7600017610dd014039019e0e7610dd77212274000172000171000101000101585b74000576000101779b01779b76779b0110dd76c93b01b45676000076000001000001000001
=Pages_enroll#350ede49 06086d01 65536 3eac80c33780000080
=Pages_first_abandoned#0cbd1969 eed766fb 262144 abc380302071000080
=Pages_gather_links#c2834846 61fae666 262144 0001801b748810dd8700016dacd5871b748bc6418b000187bb34870001801b7488585b8710dd8b000187a23b8a10dd8baaaa8abb3487000080
=Pages_group#488e7f36 4f99c18e 16777216 2a3280
=Pages_is_plain#183d1d04 c5ba8f37 67108864 9daa80
=Pages_mark_victim#f53d3cc7 d46542e1 2048 321180
=Pages_next_entries#2ef1f81c a8a1302c 1048576 10dd80405b80585b787e34806f9480000001000073
=Pages_plain#2c16e5f4 4f99c18e 2097152 2a3280
=Pages_pop_disposable#870383dc 5cf6f477 2097152 254780
=Pages_prefetch_chains#e308abb1 c4c4fce0 262144 0001801b74841b748cb4af8c000101779b8c779b01779b015ac78c0000010001831b748a25c18a1b748ae4cf8a000080
=Pages_prefetch_holds#cd418afc bc043905 65536 0001801b748810dd885faa88585b801b748dcb108d15d78d51538d000101779b01779b01779b8d13928d0000010000010000010001801b748bd8f28b0001801b748bc0ec8b1b748bdaf48b2a3280
=Pages_prefetch_pages#1009b57c 62aef67a 131072 30fd80
=Pages_prefetch_queues#9a43b677 4f99c18e 65536 2a3280
=Pages_remove_detail#78754820 963790ad 2048 000180abc38156ed7c00010137377c3e8073585b733e917c30fd80
=Pages_retire#f573efe0 2e6636cb 8192 25ba80
=Pages_taker#2d55f4a7 4f99c18e 67108864 2a3280
=Pages_unlist#d7343dcd fff8ee28 4096 5c3f802a327e00027efcd9013e8001585b0100010175c27e00000100007e
=Pages_walk#cac77651 4f99c18e 16384 2a3280
=Pages_withdraw#8011a6b1 df2747ac 524288 10dd80224e7e00010100017d00017900010110dd7e92b17900007e00007e
=Share_entry#6b8d3d6d 91aaf714 8388608 909d80c7c680000001
=Share_page#13238a75 91aaf714 8388608 909d80c7c680000001
=target#aba68bf8 1d03c62d 134217728 e9dd80
@./core/pool
=Pool_upcoming#a7c32903 ff1d63da 1048576 abc38000017b00017f000080
@./core/queues
=Queues_pop#16327973 308da76e 2097152 0001805de080988c8000017200028000018000017200028000018000017210dd8000000100028000018000017296e98000017527ae8070278000017c1b748310dd82000101cb1d82bb348223c97c00017c00016f5de97c00017c00016f00027c81eb7c81eb6f5ef27c00017c00016f00027c1b5f7c1b5f6f3a607ccad97fc93b70cbb07f86b97f405b7f54ed793fce7f585b79a3b87f00007f000001
=Queues_prefetch#3fb5606c c5ea7028 65536 0001801b748625c1850001801b748648fa850001801b7486c64185000080
=Queues_prefetch_blocks#36f0af4b 879f09b5 524288 2fbe80cb1080cb1080c78a8054b3801b7401cb1001d029018cd101090301bb3401000101f080010001801b7401cb1001d029018cd101090301bb340100010110dd01f08001bb3401f604801b7485c64185345080905780000080
=Queues_push_run#740182a4 db63dec8 2097152 6e578088cf80abc37a000179cad97700010185ea7710dd7ad2367a000170591a7a00017a00000193a280cdcb803f5e80356280b78280000001000001000001
=Queues_start_run#06d564a0 d8d93149 2097152 6e578000007010dd800001011b7401dead01af2080585b6e0001802a3280
=Queues_sweep#c5fdc0ea 6ff769ec 4096 4039801b7488404e88dafb8886b988405b8854ed8296e98800017027ae88702788585b88eddc8800000100000104a680b78280000001
@./core/reclaim
=Planner_assign#54966a32 ce374008 1048576 10dd8000007c30207f
=Planner_next#3a98d489 012c5607 1048576 abc380e6607fd4127f013b7f10dd81909d7faf207f50b07f63297f00000100000130fd7f00000100000100007c
=Planner_plan#0ebf9f68 e87f54cb 262144 404d80
@./core/rosters
=Rosters_add#4f036572 c58b93fb 65536 abc38000017ecad97e00010185ea7e10dd80cad980585b68eb7a80000001
=Rosters_bucket#a2f7943f 752b219f 262144 079680
=Rosters_find#c2321cb8 8e3588bb 262144 abc38000000143af8010dd816e578110dd7f00007f585b7f00007c
=Rosters_first#56a809ce f5c68f1c 2048 abc38032117b00007f
=Rosters_grow#9435f38c c509180f 16 a8ff801b74980fbe98000080
=Rosters_remove#9dd44928 f8ea1c00 65536 04ab80
@./core/scores
=Scores_clear#9ecf98ae 066cc78c 8192 000180cb10844de484bb3483000080
=Scores_within#55230989 4254e40f 2097152 000180cb1082996d82bb3480000080
@./core/split
=Split_new#e5efa3ac 09e99d27 524288 6a1980
=Split_next#f602b860 5aaeebe3 1048576 17b580
@./core/stack
=Stack_peek#7dc11176 659f178b 1048576 70f6801b747b00017b00017f000080
=Stack_pop#b65f2929 95fe008b 67108864 10dd8000007b42c97f
=Stack_push#bca1fe60 64c1d32b 67108864 430180
