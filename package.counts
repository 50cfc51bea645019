@./commitring
=OpenRing_abandon#29828241 dfac4f21 1048576 d15a801b74800001801b747393a273f0800100017310dd730001730001012a3280
=OpenRing_catch_up#2a2b0c4d af966751 33554432 10dd80d15a01585b01000080
=OpenRing_commit_copy#b3d551a8 7df23c24 33554432 a3b880abc37fa3b87f585b7dabc37fabc37f1b747f000001585b7f10dd80d15a801b748093a280f0807e00017e10dd8093a280bb3480585b75000080000001000001000001000001
=OpenRing_commit_large#426d96e3 158d66f9 32768 a3b880abc37fa3b87f585b7dabc37fabc37f1b747f000001585b7f10dd803e8080d15a801b748093a280f0807e00017e10dd8093a280bb3401585b800001801aff01000080000001000001000001000001
=OpenRing_give_up#071d9eae 638efc32 1048576 abc380585b01585b8012168010dd80585b70000080
=OpenRing_is_finished#061199c3 d289a101 131072 10dd800000802a3201
=OpenRing_settle#8c2efdc0 5b818e42 33554432 12168010dd80585b71000080
=OpenRing_take_batch#fdeb71de 770f2be8 32768 2f1f804b97017c32801b74800001801b747693a275f0806200017510dd7500017500016a70278010dd7c585b7f000080000001
=OpenRing_times#6d9ce219 701da319 65536 10dd800001010001802a3280
=OpenRing_wake_sleepers#230f617c 85b81c51 262144 000180abc381abc37c585b7c00000110dd803e807e3e807e585b6d000080
=Reservation_abandon#577ef271 4f99c18e 1048576 2a3280
=Reservation_cancel_cleanup#b8775574 4f99c18e 33554432 2a3280
=Reservation_cleanup#83648b92 f8ea1c00 1048576 04ab80
=Reservation_extend_to#d6f078d7 7bdf20e6 2097152 1b7480000001abc3801b748010dd01000101585b80000080000077
=Reservation_size#78e307ee 00000000 33554432 000080
=Reservation_step#1f4a4814 4f99c18e 1048576 2a3280
=Reservation_step_aside#7cf0e458 d80f22c0 32768 dea480
=Ring_read#137dd188 094785b0 32768 3e80803e8080cb108084d980585b80585b7000018000000110dd80abc3733e800100000110dd73000201000001000073000080000001
=Ring_unpack#65ad7b29 cf3198f6 32768 00038000007330fd80000001
=Ring_wait_in_line#13b6c4c8 e5559c2b 65536 825180121680909d01bb340110dd01000101000101585b01abc301000101000101585b01abc38010dd801b748010dd80000180585b79000080abc30175c2010001010001010000012a32012a3201000001
=Rings__Rings_abandon#e3f24ef9 4f99c18e 1048576 2a3280
=Rings__Rings_come_back#7cb39eeb 4f99c18e 32768 2a3280
=Rings__Rings_commit#28bcd674 226fa55c 33554432 abc380000080000001
=Rings__Rings_commit_large#d3c35b26 226fa55c 32768 abc380000080000001
=Rings__Rings_enqueue#890e307a 226fa55c 65536 abc380000080000001
=Rings__Rings_extend#af7e1b0a 226fa55c 2097152 abc380000080000077
=Rings__Rings_granted_offset#ae7e16e6 226fa55c 131072 abc380000080000001
=Rings__Rings_recycle#c5fea376 4f99c18e 32768 2a3280
=Rings__Rings_reserve#5efe53bb 226fa55c 33554432 abc380000080000001
=Rings__Rings_sit_out#495d18c7 4f99c18e 32768 2a3280
=Rings__Rings_take_or_linger#a5858377 4f99c18e 32768 2a3280
=Rings__Rings_take_or_sleep#7fbb0f85 4f99c18e 1024 2a3280
=Rings__abandon#65b438b2 4f99c18e 1048576 2a3280
=Rings__abandon#ac0b301f 2cf0ee33 1048576 a70480
=Rings__come_back#7ef1590a 4f99c18e 32768 2a3280
=Rings__come_back#ac0b301f 2cf0ee33 32768 a70480
=Rings__commit#3355ee29 226fa55c 33554432 abc380000080000001
=Rings__commit#ac0b301f 2cf0ee33 33554432 a70480
=Rings__commit_large#06725c2c 226fa55c 32768 abc380000080000001
=Rings__commit_large#ac0b301f 2cf0ee33 32768 a70480
=Rings__enqueue#ac0b301f 2cf0ee33 65536 a70480
=Rings__enqueue#edf9d9b2 226fa55c 65536 abc380000080000001
=Rings__extend#a7e1063f 226fa55c 2097152 abc380000080000077
=Rings__extend#ac0b301f 2cf0ee33 2097152 a70480
=Rings__granted_offset#9ef944b7 226fa55c 131072 abc380000080000001
=Rings__granted_offset#ac0b301f 2cf0ee33 131072 a70480
=Rings__recycle#ac0b301f 2cf0ee33 32768 a70480
=Rings__recycle#b3bcb3b9 4f99c18e 32768 2a3280
=Rings__reserve#53012379 226fa55c 33554432 abc380000080000001
=Rings__reserve#ac0b301f 2cf0ee33 33554432 a70480
=Rings__sit_out#7ac7eaad 4f99c18e 32768 2a3280
=Rings__sit_out#ac0b301f 2cf0ee33 32768 a70480
=Rings__take_or_linger#18c96673 4f99c18e 32768 2a3280
=Rings__take_or_linger#ac0b301f 2cf0ee33 32768 a70480
=Rings__take_or_sleep#ac0b301f 2cf0ee33 1024 a70480
=Rings__take_or_sleep#e46691db 4f99c18e 1024 2a3280
=Stripe_abandon#6c3ebff6 926e05c5 1048576 57bf801b748010dd803e808030fd80000001
=Stripe_blocker#390d9a6e df6a366c 512 57bf801b748010dd803e808082518000017300018010dd80abc37310dd7300010146e9736f9473000001000080000001
=Stripe_come_back#73e706b9 229f31ae 32768 57bf801b748010dd803e80802a3280000001
=Stripe_commit#a501ba73 981f96e1 33554432 57bf801b748010dd803e808075c28070278000006a7a378000016a0002803e8077585b7300018000028000006b000080000001000001
=Stripe_commit_large#39554333 5ef24926 32768 57bf801b748010dd803e808075c2802a3280000001000001
=Stripe_enqueue#ce0dd258 5557a865 65536 57bf801b748010dd803e808010dd80f07e80000001000001
=Stripe_extend#56b7d5aa 81de894c 2097152 57bf801b748010dd803e808073f28000008000000100007700006c000001000001
=Stripe_granted_offset#72cc0c77 f390c143 131072 57bf801b748010dd803e80808251802a327eabc37e00007e2a3201000001
=Stripe_recycle#06ef23de 229f31ae 32768 57bf801b748010dd803e80802a3280000001
=Stripe_reserve#0cb45c61 174983ae 33554432 57bf801b748010dd803e808010dd802a3280000001000001
=Stripe_sit_out#4ec267ba 4f99c18e 32768 2a3280
=Stripe_take_or_linger#02e25caf 990bc5ee 32768 57bf801b748010dd803e8080abc380abc380abc37c6a21018e527ccb107c8e3f7c00007000000100017c2a3280000001
=Stripe_take_or_sleep#391ab8af b9cc88aa 1024 57bf801b748010dd803e808075c2802a327e3e807e000001d21e7e000001
=wait_on#1f7374d4 d35bcea1 65536 abc38000038000017100018000000100010110dd8010dd80000180cb10807b1c01cb100100010114b401000101cb108000000110dd808bd101000201cdcb017d9701000201000201000101000101000101abc380000001abc38000038000018000016b00000100010110dd8010dd803e806b10dd6b10dd01000001000080000001000071000001
=wait_on#27785ca5 9dac526d 512 3e8080000101933680585b7c00010100017c00017f10dd8000017fcb107f7b1c01cb100100010114b401000101cb107f00000110dd7f8bd101000201cdcb017d9701000201000201000101000101000101abc37f0000013e807f00010193367f585b7f00010100017f00010110dd7f3e800110dd0110dd0100000100007f00000100007c000001
@./draft
=Draft_spill#6d73d666 a3c4fa09 2097152 10dd80a95d801b7401594801918c010000010001011b7480725d01000080
=Draft_take_first#2bbad9b6 e959a9ac 32768 abc38010dd01f36801000201000101000201000101000101000101000180000080
=Draft_truncate#5fc15ed2 465b2e94 32768 9a5580000180585b0128da80585b01000080
@./ledger
=Entry_end#113c099f 7023d06c 33554432 5b5780
=Entry_span#84a4b2e6 00000000 16777216 000080
=Ledger_abandon#a36faedc e573d8b9 1048576 abc380abc38030fd80000001000001
=Ledger_blocker#edce9bb4 d38c3efc 512 3e80800000801b747393a273f0800100017310dd73000173000101000073
=Ledger_commit_among_others#3d2ac2d5 cb97bfee 16777216 abc380abc3801b74800000012a3280000001000001
=Ledger_enqueue#a931ad65 e0f5746c 65536 36cc80
=Ledger_extend#a040e989 158c4260 2097152 abc380abc3801b7480000001abc380b7318070f6801b748093a280f0807a00017f10dd80585b801b740136e301000101f11f801b748093a280f0807a00017f10dd80585b801b740136e301000101cb10801b74800001801b747393a273f0800100017310dd73000173000101654d801b748010dd8000006c1b7480abc37710dd77bb34640000011b7480abc3771b7477000077000001d15a80001180000080000001000001000001000001000001
=Ledger_find_open#e0c1ea41 347298bf 16777216 70f6801b748093a280f0807b00017f10dd80d2ef80abc38010dd800001800000010001801b7480c558791b7479bb3474000179000001cb10801b748093a280f0807b00017f10dd8010dd8010dd80000080000001000001
=Ledger_grant_next#67a6d178 ab61e7a0 262144 1b748093a27ef0807900017d10dd7e64d67e1b747c93a27cf0807500017c10dd7c585b7c1b747c47347c000101cb107e1b747e00017e1b746d93a26df0800100016d10dd6d00016d000101654d7e00007c70f67b1b747a93a27af0806d00017a10dd7a585b7a1b747936e37900010130fd7b00007e
=Ledger_has_ready_record#1d70a0c5 580693b2 131072 c7c680
=Ledger_line_size#403fe2d7 00000000 67108864 000080
=Ledger_offset_of#2f0a0e98 9bab7da3 65536 abc380abc3809c8e80b78280000001000001000001
=Ledger_ready_count#c6040b67 b8fe6473 65536 42c980
=Ledger_reserve#91cd85c8 95098a49 33554432 10dd8064d6801b747d93a27df0807800017c10dd7d585b7d1b747f47347f000155cb10801b74800001801b747393a273f0805300017310dd73000173000155654d8070f6801b747d93a27df0807800017c10dd7d585b7d1b747f36e37f000155d57e80b7828000000100006d
=Ledger_take_records#205a84e8 29b868c2 32768 21768000017f1b747c00017c00017c000080
=advance#2378221e f469dd04 16777216 0001801b748293a282f0806800018210dd8210dd8210dd80585b80585b80000080
=footprint#7b40484e 10158797 134217728 f2e780
=reclaim_padding#b311c8a4 4d756347 1048576 00018070f6821b748193a281f0807b00018010dd8110dd81585b80000080
=remove_abandoned#75ebf66f 4f99c18e 2097152 2a3280
=remove_range#0ea9f638 bf8b13db 2097152 f5788000008054c8641b74698c2968abc3680001680000010000011b7461c6415f0001631b746b8ef66babc36bbb346b0000010000011b7465c64163000064
@./pacing
=CopyBudget_spend#68d9b8de 1c9f4b8b 32768 f70880fe5880000001000080
=Linger_begin#148c4626 87c2eecc 8192 376e803e8079000074000080
=Linger_end#05096fe6 85eae7ad 32768 10dd8064677074796f2a3270000080
=Retry_is_due#7cdfd864 527ba7cf 524288 cb1080000074f9e580
=Retry_note#ca570366 1cf2a357 8192 0002806b9972000080
=Turns_come_back#8a8fb23b 73d03db9 32768 2fa7805ca380585b7ccb1080585b6d000080
=Turns_note_overlap#de9d11fb a58de223 2097152 a1fe8000017e0d6480
=spin#bdfba748 5c8e4e63 32768 95b8801b74a1822ca110dd80000001000080
@./tape
=Tape_keep_spare#77c7f1e6 ff1d63da 1048576 abc380000180000101000080
=Tape_locate#e610c721 7885de26 67108864 c94f80
=Tape_page_size#a7d1769d 9d3eea65 67108864 0e8c80
=Tape_pop_page#bd14d728 226fa55c 1048576 abc380000080000001
=Tape_read_pieces#69b5b024 9cf8dbc9 1048576 0001801b7483a9c882001182343582000001000001000080
=Tape_recycle#0838b59a d90ea57a 32768 000180abc389585b89000080
=Tape_slide_to#b5895fcd 61cdae68 1048576 1216800001601030800001801b748021e465f9e580
=Tape_split_adopted#632d86c2 6c2b7587 32768 abc3800000800001011b74011b7401585b0100010110dd01585b01000101bb3401000001
=Tape_split_front#e43f1e8c bed24954 32768 5373801b748921e48946ba80abc38010dd804b76802e2080000080000001000001
=Tape_take_batch#3af5133c 16f83bca 32768 1b7480e36e802a326e30fd80000072
=Tape_take_records#1b620f5f 8f327348 32768 0001801b74941b7494585b8000019410dd94000101d15a941b749493a294f0807200019410dd9493a294bb3494585b88000194bb3494000080
=Tape_unused_page#501b4a17 fb66121a 1048576 1b7480f0808000016910dd80000180585b69000080
=Tape_write_pieces#a8fab679 d4e4519a 1048576 0001801b7483158382cb1083585b80cb108200118210dd828251800001800000012d618206f582000001000001000001000080
