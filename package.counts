@./dataflow
=Attempt_decide#d543f836 64c8b1f9 256 43af801b748610dd8643af8443af8410dd8643af74bb3486b18780
=Chase_step#73b8e55a 1110402d 8192 abc380585b0110dd80abc301420c0182510143af011b7401cd4901000101bb340110dd010000010001011b7401c6410143af011b7401c64101000001000001000001000001000080
=Draft_assign#1549e616 bd184049 1024 10dd803e807fabc37f3e807cabc371000001253e7100017f2a3280
=Draft_commit#da5584bb a55442d8 256 3e808075c28030fd7743af801b7486825186bb34862a320104ab802a326f
=Draft_first_unknown#94923edc 902ba414 512 1b7480000080000001
=Draft_follow#06fb2e43 e53b771f 8192 00018060d78000008000017300007a000001
=Draft_join#c627ee3f db8b77f1 128 70278010dd7f7d977f00017f00028000017f00017d10dd8081eb7f44e77d3e808000017f2a3280
=Draft_known_of#9ccc3976 4e24a9bf 512 3e8080000072abc38000007cabc37f2a327500007f
=Draft_meet#b929d33e 53a90601 2048 82518010dd7d3e8078585b7800007810dd8000017c10dd7f00017b2a327e10dd7e10dd7d75c27d0000763e807d00007d0000013e807a00007a000069
=Draft_mention#96c0e841 3fd7e421 512 abc38000007c00017fcb10871b748750b08743af87abc375585b7200017300017500018700000112167ff0807300017f10dd7f585b7300018700007f
=Draft_mention_variable#0d59a3ff 3166e406 8192 84d98030fd80000279000078000075000001
=Draft_peek#ab34347e 5ddbb8af 4096 10dd8084d97e00007c00007a0000012a327e
=Draft_read#bd3461eb fa849f68 8192 abc380000079abc38000000193a2806f4a80585b801b748010dd7f10dd01585b0110dd7f585b7f00017f000080000001
=Draft_recall#68f6623b a22d978e 512 abc38010dd7cabc37900000100007c00007f
=Draft_set#d4f84673 35889540 8192 abc380000180cacd80
=Draft_standing#390e3bc2 b5791228 8192 abc3800001809e6580000080000001
=Draft_unify#662302a6 2e24cbab 256 80b4800000790001801b7486f578861b7482f0808200010100018293a28517fe8500018475c281000181000101000181000185000186585b6f1b747170f66f3d0c6f00000100006f0000010000010000802a3201000001
=Entry_matches#b14b13bf 52a0584b 16384 10dd802a3280000075
=Findings_remember#10863012 ab62f17b 256 0001801b748310dd82585b77bb34820001801b7480000101825101000101bb3401000080
=Mention_merged#4e69b4a3 95d4bd7b 8192 10dd8010dd80702780000080000073000072000079
=Node_has_shape_of#cfc3da3f 59304aae 1048576 10dd80000080000001
=Node_home#12ef5629 4726236a 1024 1b7480cb1076a4b776000001000080
=Node_is_ground#46b08ce1 8af4d7c1 32768 fcdf80
=Node_is_link#26babcc8 aa226ce4 16384 000280fcdf80000001
=PageNumber_row#adae87c7 70d845de 2097152 984c80
=PageNumber_shard#406e8cd1 d6341969 1048576 7c3a80
=Page_add#1476ef8b 4d752e68 8192 10dd802a327f10dd7d30fd7b10dd793e807330fd7010dd792a327210dd7975c27978a5790001791fd46f000079000001
=Page_add_far#bd96324b bd242360 32768 1b74801fdf800002800001740df880
=Page_add_value#04e45e3c 0d715ee3 1024 10dd801b747f00017f585b751b74773e8075000101bb347500017510dd7500010100017500017b10dd802a320112168000017410dd8010dd7b568c7b1b747b11ae01bb34010fdf7ba3b87b70177910dd7910dd79cb10790002013c80011b747b004979585b7a10dd7b1b747b00017b00057f3e8001d782013e8001585b01000101000101585b7f10dd01568c011b740111ae01bb34010fdf01a3b80170170110dd0110dd01cb10010002013c80011b7401004901585b0110dd011d6101000101000101585b0100010100027f00017fcb1001000101585b01585b0110dd8043af80585b7410dd801b747f00017f10dd75000171585b7500017b000080000001
=Page_arity#7f7364e4 e5a0ebed 524288 1b74800000792a3280
=Page_cell#53e4a61d c3b2e771 131072 3e80802a327eabc37e00006c3e807e00017cabe47b30fd7e
=Page_clash#6503a0da 50246c2c 4096 abc380abc380000080000001000001
=Page_far#77cf6feb 00000000 524288 000080
=Page_far_at#483d5abd f514c8ba 262144 d15a806f9480000001
=Page_fill#cd7740ee 6e31d370 131072 00058000017900017d00017f3e808000000110dd803e807f2a327f00000110dd7d3e807da1c87d00010100017d10dd7d00017d1b7480abc37ebb347e00000110dd7d00010143af7d1b748000057e19f27ccdcb7c000001f4817ccdcb7c0000017e346ccdcb6c00000193a201cdcb01bb347e00000100000121a57d00007d00000110dd7910dd7910dd79000079000001000001
=Page_fill_in#6a5a759b c59aae2e 65536 825180000080000001
=Page_fill_next#9038761d 1b42ca96 524288 b13c80ece27d10dd7f2a325c10dd7f30fd79abc37e00007aa1c87d00010100017d10dd7d00017d1b7480abc37ebb347e00000110dd7d00010143af7d1b748000057e19f27acdcb7a000001f4817ccdcb7c0000017e347acdcb7a00000193a201cdcb01bb347e00000100000121a57d00007d000001
=Page_fill_variable#d4c25fc5 8e0c6839 262144 3e80807f117f3e807f7f116e3e807f3e80790000012a32793e807fa1a5753e807f00017fabe4773e807fd9d17f8afd7eabc301000001abc3012a32010000012a327f579e011b747b77b47a00027b00017b00007b
=Page_has#7b8b996c 73c47dc6 4194304 55f5802a3280000078
=Page_heir#0190dee1 a7404601 131072 3e808030fd693e8080579e73000080
=Page_join#842b706b 0c7081eb 131072 727a8010dd801b747f00017f00017cdaec80585b7f00017b599b8088a1807ffb80000001000001
=Page_join_far#010902ca dadf0d13 32768 7e2d800000693e80807ab980053380000001000075
=Page_meet_nodes#dc3bab2e 3ffdfde3 1048576 75c2800000013e808000010100018010dd803e808012e3800001801b748410dd8310dd80abc37e00017e00016e10dd82abc38100018100016d10dd7fabc37d00017d00016500057e00017e0001010001013e807e00010100017e10dd7e3e807e00017e00017000010110dd83bb34832a3272000001000080000001000001000001
=Page_meet_variable#019799a7 595fca96 2097152 3e80807f11803e80807f11733e80803e807f00010100017f3e807b865a700001700001013e807b00017babe46900017b10dd800001800001013e8068abc36800016800010100010110dd8010dd803e807e7f117e3e807e7f11713e807e3e807c00010100017c3e807c865a5c00015c0001013e807c00017cabe46a00017c10dd7e00017e0001013e8074abc37400017400016700010110dd7e10dd7e10dd7da3b878585b7800017810dd7e10dd7c00017c10dd7c10dd7b00017b3e807debc57a00027dabc30100010100010100017d3e807d78a57d00017d1fd46b7e2d7dfc6e7d10dd7d00017d00010100000110dd7810dd773e8077abc30100010100017700010110dd7410dd7300017310dd7010dd7000017082517400017400016910dd6810dd6710dd6600017400017800017e00017e10dd6800016710dd64000164585b6810dd7e00017e00016b00000100016700047eabc37e3e807eebc57a00027eabc37300017300010100017e3e807e78a57e00017e1fd4757e2d7efc6e7e10dd7e00017e000101000001000175abc30100010100017e000101585b6510dd80000080000076000001000001
=Page_number_at#2866dade f548c861 262144 0001801b7485f09d84000080
=Page_push_marked#da241e35 b26b99f0 131072 0001801b7484026c84bb3483000080
=Page_push_node#3456857b 55f614fe 1048576 10dd80568c801b748011ae01bb34010fdf80a3b88070178010dd8010dd80cb10800002013c80011b7480004980585b6e10dd801d61800001010002800001801b74830005813e807fd7827f3e807b585b7b00017f000101585b7d10dd7b568c7b1b747b11ae01bb34010fdf7ba3b87b70177b10dd7b10dd7bcb107b0002013c80011b747b00497b585b6610dd7b1d617b00010100017b585b0100017f000281bb3481000001000001000080000001
=Page_search#4a3a8935 e06e4c9b 16384 71eb801b7482f0808000018010dd8210dd803e8001585b010002013e80805ef4010002010001010000013e8080ecc380d16e801b74889e658810dd8150c981000281000101000181000001c50f88fc6e803e80807f11013e808010dd800000013e808000000175c2807ab980b176800001800000013e80013e80010001013e8001000101abe4010001010001010001010001800001884bc6800001800001800000010000012a3280
=Page_set#cb09306d 751ded18 131072 20fd80
=Page_side#2d153824 ee409b10 8192 0001801b748210dd813e80017f11013e80017f11013e80013e80013e8001000101abe401585b0100010110dd819f8c81000001bb3481000001abc38010dd80000080000001000001
=Page_store#fe01965d 598cc76b 1048576 10dd801b747f00017f585b761b747a3e807a000172bb347900017510dd7600017200017500017c10dd8000007212168000016110dd8010dd7c568c7c1b747c11ae01bb34010fdf7ca3b87c70177c10dd7c10dd7ccb107c0002013c80011b747c00497c585b6810dd7c1b747c00017c00057f3e8001d782013e8001585b01000101000101585b7f10dd01568c011b740111ae01bb34010fdf01a3b80170170110dd0110dd01cb10010002013c80011b7401004901585b0110dd011d6101000101000101585b5a00015a00027f00017fcb1001000101585b01585b0110dd8082518075c280abc37f00017f585b800000780000013e80613e8001585b0110dd801b747f00017f10dd73000173585b7300017c000080000061000001
=Page_symbol#d68e2333 71fe9cc4 1048576 d1af80
=Page_top_of_far#5500a181 36a47e78 65536 abc38010dd803e808000007e3e807d7f11013e80017f11013e80013e80010001010001013e8001865a010001010001013e8001000101abe40100010110dd010001010001013e807dabc37d00017d00010100010110dd7d00007d000001121674000001abc3743e80722a3272000001000071000075
=Page_touch_from#bc3b7a23 8924b05c 524288 0001801b748410dd8382517c00017b00017a10dd7c585b7a1b747b3e807700016fbb347700017a00027a00017a00017a10dd7c00017b00017a10dd7c10dd7b00017c7e3483fc6e803e80817f11763e80803e807a0000013e807a7ab97ab1767a00017a0000013e808000018000018000018310dd80000080000079
=Page_try_unify#f786ed98 f32a707d 524288 10dd8010dd7fabc37f00017f00017310dd7babc37b00017a00017910dd01abc3010001010001010005010001010001010001013e800100010100010110dd013e800100010100010100010110dd8010dd8043af0100008010dd79dbd3721b747322736f585b72000179825179000072000079000001
=Page_undo#50a0ac0e 67007706 65536 0001801b748194407fcb1080000180585b01d15a80000180585b01cb1080000180585b01cb1080000180585b010001801b7483ee1282bb348210dd80000180bb34011b7401386001000101000080
=Page_unpack#f0e10dba 4f99c18e 65536 2a3280
=Page_unpack_next#77216e93 05ce4715 524288 b13c80baeb7a10dd802a320110dd802a327b585b7f1b7481c6417f10dd7f00017a43af7e1b748100057f19f27dcdcb7d000001f4817dcdcb7d0000017e347acdcb7a00000193a201cdcb01bb347f00000100000121a57e00007f
=Page_value#3504e124 f0efe331 65536 3e808030fd8054dc01
=Page_variable#e338f5fb a6cece4b 262144 93a280b78280000001
=Place_cancel_cleanup#e417bacd 4f99c18e 16384 2a3280
=Reader_advance#b88b56e9 8bc0f2aa 16384 10dd8000020100000110dd803e80802a3280000001
=Reader_next#0fffaf52 50246c2c 16384 abc380abc380000080000001000001
=Shard_Store_export#15e1fba9 4f99c18e 65536 2a3280
=Shard_Store_fill_in#1ba325ef 4f99c18e 32768 2a3280
=Shard_Store_hold#8fa55f54 4f99c18e 2048 2a3280
=Shard_Store_link#c77db5bc 4f99c18e 65536 2a3280
=Shard_Store_need_of#6a8440ec 4f99c18e 1024 2a3280
=Shard_Store_next_block#7a0cc0df 4f99c18e 32768 2a3280
=Shard_Store_read#3af5c68e 4f99c18e 65536 2a3280
=Shard_Store_settle#45122f8c 4f99c18e 2048 2a3280
=Shard_Store_tell_waiters#459c6045 4f99c18e 16384 2a3280
=Shard_Store_try_unify#db4480e0 4f99c18e 524288 2a3280
=Shard_Store_waiters_of#e6c8cb2c 4f99c18e 1024 2a3280
=Shard_commit#428832d3 9b19623d 16 3e80803e80800001801b74923e809210dd920003800001801b748010dd01585b01bb34010001011b7401abc301585b01bb3401000180abc392abc378585b01585b78000178000192bb3492000001000180000101000101000080
=Shard_conclude#54dd1068 c6ea3b99 524288 0001801b7484d97e843e807b4af97900017b3e8083514c7710dd77585b77585b01000177000101000183000184bb3484000080
=Shard_decide#c8a80c40 76a19929 256 abc38010dd800002803e808043af80000101000101000080
=Shard_export#ecc51b96 22515b8b 65536 abc380585b7f000080
=Shard_export#f230612b 2cf0ee33 65536 a70480
=Shard_fill_in#bd14afd2 063dd1ec 32768 d15a801b74802a3280000001
=Shard_fill_in#f230612b 2cf0ee33 32768 a70480
=Shard_flag#04c31776 1e7169b1 65536 75c280a11280000001
=Shard_hand_on#77f3ee07 49892d50 16384 d73c80fc72803e80807f11013e808030fd01000080000001
=Shard_hold#ca2d70b8 555f5813 2048 abc3803e80802a328010dd0100000110dd0110dd0110dd01000001000001
=Shard_hold#f230612b 2cf0ee33 2048 a70480
=Shard_interrupt#7dacc9c6 25a730ee 256 abc38010dd800000802a3201
=Shard_link#265bd2e6 59880268 131072 75c2803e807fabc301000101cacd0100007f82517d00007300007d
=Shard_link#f230612b 2cf0ee33 65536 a70480
=Shard_need_of#b3111dec 9f56ef05 1024 abc3802a3201000080
=Shard_need_of#f230612b 2cf0ee33 1024 a70480
=Shard_next_block#0c4bcb3a c6ff415f 32768 10dd80f578801b74748392749e9b74f13e740000011ceb80
=Shard_next_block#f230612b 2cf0ee33 32768 a70480
=Shard_read#319cb977 45234800 131072 75c2803e807e825174000174cacd7430fd80
=Shard_read#f230612b 2cf0ee33 65536 a70480
=Shard_settle#3ea610f6 112b9877 2048 abc3803e808010dd80abc3800001809e658000037e0001011b740110dd01585b01bb340100017e1b747eabc301585b01bb340100017e825180412e01000180000001585b0100010100016b000080
=Shard_settle#f230612b 2cf0ee33 2048 a70480
=Shard_tell_waiters#aba93713 b981c563 16384 60d780000001000001412e80000080000001
=Shard_tell_waiters#f230612b 2cf0ee33 16384 a70480
=Shard_try_unify#909153e9 9c6ca13e 524288 3e808010dd80585b79d15a801b7480abc38010dd79585b6310dd803e8080585b0143af80000179000101000101000080
=Shard_try_unify#f230612b 2cf0ee33 524288 a70480
=Shard_waiters_of#b9d1942a ff1d63da 1024 abc380000171000180000080
=Shard_waiters_of#f230612b 2cf0ee33 1024 a70480
=Shard_word#70b3f1bc b90f198e 262144 3e80805e12808eae80000001000001
=Shard_write#45cf0f9e bf5ffc32 8192 55f5803e8080585b7b10dd80585b7b3e808010dd6c585b6c75c28001648055f5792a326a000079000001
=Sighting_of#a79cea38 00000000 16384 000080
=Supply_fresh#fce1d6b1 93299031 2097152 10dd80f8c68093a280cdcb80000001d15a741aff74000080000001
=Supply_shard_for_block#9da2927d 077b5860 32768 10dd805f0c802a32802a3274
=Term_is_ground#4ef56c34 2f671a1d 1048576 1a7080
=Term_is_slow_to_copy#a718b892 52a0584b 1048576 10dd802a3272000080
=Term_newest#09875439 9cda7cc5 2097152 00058000007500007a000080000001
=Term_weight#bb35ad07 550f3a11 2097152 00058000005a2a327c3f527f000001
=Trial_has_added#39f039ec 1d4c0622 65536 3e808074b78074b76c
=Trial_has_exported#82a7d150 d8d65be4 32768 abc380fcdf80000075
=Trial_learn#e2478442 a4b596d7 32768 1b7480585b750001801b7483c64181000080
=Trial_leave#db5ee981 00000000 8192 000080
=Trial_pass_over#911ec3cb 9a3e9f79 32768 abc38010dd80bb0180000280000201000080000001000001
=Trial_spend#ea2a9b98 bfae46e0 2097152 a1fe80000001000080
=Variable_hash#708c2963 ddda6686 16384 925b80
=Variable_page#ba578ead 4f99c18e 8388608 2a3280
=Variable_read#88279bd6 8dc689bf 65536 0001808251803e8061000001000080
=Variable_row#1e37ff8a 62aef67a 524288 30fd80
=Variable_shard#eae4756b 62aef67a 262144 30fd80
=Variable_slot#6e12ee02 d6341969 4194304 7c3a80
=View_read#2e7a446c 4949a0fd 8192 0004802a32802a32012a3201000001
=Visited_enter#90d602d9 062a439c 512 cb10802a3201f9e580
=Wake_cleanup#1decaa6c f8ea1c00 16384 04ab80
=Wake_step#12a7d3e8 4f99c18e 16384 2a3280
=Walk_next#a580a78a 4f99c18e 8192 2a3280
=Word_at#f2f8abdf 0727dadf 131072 70cb80
=Word_complete_if#ebdee26b 7ba2e10f 1048576 0002802a327f00007d
=Word_flags#094e428f 4d6c125f 131072 a41080
=Word_has#8122982d 15a23246 8388608 1a8480
=Word_is_far#f1156df4 c3c00b0b 1048576 c67e80
=Word_is_joined#28b46fb9 c3c00b0b 4194304 c67e80
=Word_is_open#9d49de7d c3c00b0b 8388608 c67e80
=Word_is_packed#1bb6348f 4f99c18e 2097152 2a3280
=Word_minus#6f6d8fc7 c88d4c1e 32768 1a9d80
=Word_open#885c41a9 2b2e9902 8192 76ef80585b7f000280585b73000080
=Word_packed#40e93511 0727dadf 1048576 70cb80
=Word_plus#e16fbefe 4fdfe601 1048576 be3280
=Word_position#932a3aa6 9c19cdbf 131072 a8ed80
=Word_rank#975a4f9d c98ed219 262144 359380
=Word_standing#8870cbc3 f8ea1c00 65536 04ab80
=Word_start#d2315d34 9c19cdbf 524288 a8ed80
=Word_with_next_rank#98270ffa ea0621ff 65536 b2a980
=Writer_send#6bf9abe5 89955498 16384 abc380405b80585b7410dd8000010143af801b7483000582c75e80044180c64101bb3401bb348200000121a58055f5803e80803e8080000101abc380825180585b8000016e00010100048010dd80121680abc301000101000101585b01585b80000101abc30100010100018000010110dd80000180000001000001abc369000169000080000001
=Writer_start_block#e4955f87 41cd59a3 256 10dd8010dd6e82516e00010110dd80585b8010dd8000018000016ea11280
=boxed#7cb9c8db 73808601 2048 10dd803e807c43af011b7401000501c75e01044101c64101bb3401bb34010000015b6301000080
=export#468188a2 ea980504 65536 00018073f28000007f00000100016d2a327d000001
=find_end#4f161e0b e53b771f 65536 00018060d78000007d00010100007f000001
=finish#6f6500da 579474f4 256 514c800001801b748621e486baeb80000001
=home_of#f877dc8b bc9e1d23 524288 10dd8010dd7b2a327b10dd7f10dd012a3201eb687f00017f00010110dd7f2a327f000001
=is_long#aa287620 738c4209 1048576 136280
=is_same_leaf#c137a70d 3ac7b9a0 524288 10dd8010dd012a320110dd8010dd01fcdf0110dd8010dd80000080000001
=page_of#84d1cf96 70d845de 8388608 984c80
=pass_gate#702646b1 837d0f39 256 43af801b748000010175c2013e8001bb3401000080
=pass_snapshots#b064b794 f23e67d4 256 585b801b7480c641012a3280
=peek#0a189fbb 341355b9 65536 10dd8084d97f00007c2a327e00000100007c
=resolve#465e329d 7c0175b2 16384 3e8080000001abc380000180585b01000080
=resolve_by_pages#d14f0b11 4c75d37a 16384 75c28000018000010110dd80fd09800001801b74820001821b7483abc382585b818e5282000180bb348100018010dd82fd0980bb3480000001000080000001000001000001
=retry_trials#11d6b007 dc4e7c45 32768 0001801b748000058000016a0001801b7483abc381bb348100000184d973585b013e807375c271585b71000171825180bb347400008000007100000100000100006a
=send#14ae4603 1524c5ed 16384 00018080b480000080000101585b01000101000001
=size_of#398969cf 92b55784 2097152 10dd8010dd80000079000080
=transact#c8629b71 6ab49ec4 256 d27c802a320175c28030fd8030fd01
=unboxed#979a1fdc 1ae5ed76 32768 10dd8010dd80000001000080
=unify#b5586a4d 0c84813d 524288 3e80803e8080000101abc380825180585b7700018000010100048010dd80121601abc301000101000101585b01585b01000172abc36b00016b00018000015910dd80000080000072000001
=unknown_of#1e3e82e7 b093363a 65536 10dd8000018073f28000007e3e800100000100017300017300007e000001000001
=wait#53686ad7 d3a121a9 32768 abc38070277e825101000101000101585b0175c27e585b7e43af0110dd7e2a327e00000100007e
=weight_of#59b14dc8 78ceb7c6 4194304 212880
@./gates
=Gates_add_block#dfe7367e fc3018c5 256 345080725d80000080
@./histories
=Histories_at_stage#26dd2a06 3e8a960b 512 0001801b748010dd0100010100010110dd01000101bb3401000080
=Histories_is_empty#4b46dc78 8af4d7c1 524288 fcdf80
@./symbols
=Symbols_add_new#426c889f 14251db4 2048 10dd80000001d71080585b7b568c801b748011ae01bb34010fdf80d5818070170110dd0110dd01cb10010002013c8001a33a80
=Symbols_grow#cf90e69c 2bf374ab 512 4cb0801b7480568c011b740111ae01bb34010fdf01a3b801f93d0110dd0110dd01cb10010002013c80011d6101000080
=Symbols_truncate#bdf6f025 c5dcd295 65536 0001801b7480e889731b747311ae01bb34010fdf73d5817370177310dd7310dd73cb10730002013c80011b7473f08073000101000173000080
=mix#e28e234d 5f9a2709 1048576 23f980
@./waiters
=Waiters_handle#abc457b9 61fc2364 16384 00058043af80000201585b01000101585b0143af01000080000001
=Waiters_mark_needed#d210864e 62aef67a 16384 30fd80
=Waiters_new#642d3a90 62aef67a 16384 30fd80
=Waiters_wake#faeb6d36 62aef67a 16384 30fd80
=Waiters_wake_but_one#bf9886d2 ab313e74 16384 1b748000018010dd80585b802a3280
=ring#1d4484d1 4f99c18e 16384 2a3280
=ring_all#da1c48fb b4a98213 65536 0001801b7480c64165000080
@./watches
=Watches_report#83596f35 6e7d8b70 16384 abc3800001011b7401c64101000001000080
