P5 96 64 255
xowolsmkvsvospjnsrntprnrowhsnnqpslsppvmprtotomssmnmquqooimnourolqoloqnmloqoonrtpmtnlssyrnnqrnornqowllooosqrrnnrqoovronuqpoqnxuonnuqksruwppnspmusmmqrkiqtppksoptmqrprmmnpimlmqkrstqosjssmpmlnploolqntspptqttsukrpoounllilqmmsrtpkroqmqstoprsotqnutnrnqrwtplpqnrrorqjqqpprqpjsrsqqsoqmqsttjoposptoppruqmxmqnqpvrppsqslrqtolmmqjpkkrspjjoqkpsostptqkmtmmooisposmoqosslsroolorlpvpupmlqnossturstpwqonprsgqiqsnsqtlqqinnommpqsmrmttppppwuooponoshpspqrsvqromotpropuukvoprnqutmopmrtknrnmpsrkoqrsmsjojvnnpnpsroqlmosltoprkmlinorsqqnonopprooqtqnorqvtspqpnnprrponpjooorippqtnrrsxpqwqlsolqnrpqoqrmuppqqkpsqqlkpronomnosmntmltoumvmvomrorrpnqlqvsonmspmuprqquqqovooptsroimosqjopqromnrssurmopnppotpisqpglisrmqlsoppuittotlqppqqooqoqprmklmmqpooumpspspsnqokpqmnmqopnjpprtlppkxolpsrrprplmpgrpjumkuspqpooqrpssrnwqmmornnnqmnnormlstwunsvllokiqtoltwqnulqrrkptpkonosnsmqnmqqsumogxnpqtnostqjrnrnqprpkkqrvrmnloomqopmovoqrlllrokplrnqovmssppskqpmpqjnntplotortqrpsinjoorolusspnjqmrlquqsonsnropnlqmonnvrmppumurmsojromnppsssqqpnspoqpiporsqttqprnlomqtoiqtrotkpmqrqqpkuukmorsmlnnmoykqqourllpoqrlloqjpnrnnornllnmprotqoopsktosrktrsmtnsrqprpolrootnyupjlsqxsornnqwmmnnmsnsnqopnlqpnoqmnoqkqkmrrtroloqpijlrnqqlpntoppojlstyrmlmnnkssollprnpsroorrskqpqqmqppnppwrponpnnsnvlnmopttlirsupvqqopmqnopqoqmqsropksptortmsmhtrsppsmqspmrqlomotoqsnrnpkumsqpsqossmkoqmknuptnmjsqorrrnmmronmornosppspnpppnorrplprnusqmonrprmrsoqstrpmqptnksotltvqnmmrpoorquoomnnmonpsopqunjssrroqmnvpornprljomosnklqyqgnjmtvrqrnvsmoqmporlrnnoltsmomolqqnopqoomqtisrtqlqlsqmrnorqlposwokmnmnukrprtqnlrrplqirooqklnmmtnrrsqprqlpknopulmpomlqmqqspqonqrxtrmrroponprmssnmnpnpqpgnrktnmqpolprqspokpmmmrrnoromnrtjsqqmpmooqpsmmkponpxosprqosrnqnrlvmsprqttnoqptntsroorpwsklmpolppnpkpjqkmpklmtjnnknltswpnqoqokjrlpokqrrvnnlkvspmspprotolnkmlhqruswkmlopmnlunvtrnsmknnvpqppoomoolrnmnqoslsqnspjoonnupqopptrtpkqnnnmmnqloiqrnqnqypokjqompqqrjpkjqonqisqpvtrmsupkrnqnrouqsrmnkmmknnnpqoomlorqqrppqlprmlqvoomploqkoksroqprqnrlpsssnlsouprpppsqurponmupqpmnluulpopsnpmuppplskquqvkpokpsmmnqtpsqptupqulpmlmqqmrqnmqntuqrtkopopttsrquoirssosqtoornqronpuunlspqmrtpktqpnokmspirnpkmtrnosnspjtonnqunosporussstqprjpsqqjpoopnqqqpnpjnrpotmrmsnoqlwnquqnononsqspkrwmqslovpppopqourlupqipqqnnqqsprkqrnstsmosqnnopssruprssovqqinmmnplloskskvwnrptporwonsrnpopuorqpqrqpusqnnqrukplypnprmqlpvonmsmoomppsqjnqntnpurrnpmrqpornqvqproonopmqqqnkspopntqrpqqolvswqqnrlpotskrotpsppruksqoopsjoqqstvjtrynnsrnpqmourpqrnsqnournpmprrnmpnqrrmqqqosrmioqtmrxppoqpnrlomplpolppjsvlrmnnrqpnnmtpppqtnmqkllpropnsrpqtrsnvqnsgsqopmsomumpjlooosonulmlqonwoqhquqtmqolpqqnosmmqponpnpnnqrrrlvqpoptspoqonqmovrmrmoqmvlqrlottnrrpsnnmrqqmvokpnlqtvrsprnloormooqsupptnqjummsqrrpsqqrotopqqnorioouorpprsrsslrwtoovmonpprsjqpqmqnnopopwlstkmjqslnopnrqtrkrmpriosnlnwqsooppnqpqtijqrkproppqvpppupjpltpuqnppjooopprqnqqnkootsqonrtrvppomnqpqsnrqjqommornquposnlqnqostmropurslrtriopoopropjsnnmlrqqllklusrqoprmmonmppmnspqrnoqsuooopqqmtqitoqpqnpnpporpmromnntstjpsroqwnqonnmkrluoonsmnonnqtoumrnqosoqknokqprptrqvqsrrnlstrslntqplomoksoroqsoktlnvrmrmnoojppnqsprrnqppptqponqpomrqlqsmnptqooqpsouoltruoksrtmqmppostsprwpkinnqnsntmqpqlqqpojsqtqgosuopnplsmsponunoqkurpnnporlsjrsjsrpnpopoollqompqrormmrsmqrpnqprlqsurnptpttqmpuslqsplptpunupqkqnsnroqsoopmjqstwopkosrnppopkmuqpulnostnlkoqrourrnsponurqkrstmrpoovqusmmqoqqnqnorwrolomlrqnrjrorlmtnlpplmjqsnqltopopnopqnpppopoqkmsnqtqoprsjrnsmspoulputstpjosoorqsnrqnonnlrmnqrnknsttjsoplkonqrskosljqvpqpnroonspoprqnqnmsqqrpilvjppnpptjnlnlolpoqlnusomprlonlnuttntltronqvrotvsluqooqonmrqijommqrnltsmssonosmrropuotvqsrplkipmpnlsroojnponqqpvoprroousipqrrmrqnopomppnplolqnntomonsoniqspjrvnnmnqjqspprjrpqotnkrjltlmjmnnorotoppqvqlswmujormolkttprtsssmruposmnprrsoronkspuprqqonnkvnutpprlnmntomrqnsmrshusnmnsqqlsmoqxtllovpmppnslsqpnklmspqpnmprtkoqrnoroqmovtqopqqqqqqktkiosnqponlpsollnoipnrnnmrrplnljvqqmpojqmslsmpqrvrsjprlmssrpmtmnsptrkqpluosnpsqrqprmmtrhkosqosqnpnqpwqvqopoprsrrspopyklpommonvollromnskorsnsvsrrnyqsmsomrnqrsrmqonpooqoojrpqikpqlpmroxompmrqonrrqokssquknipntpkplpqqtsqnmnnqhptlvlnstqnpnroqotkrnpnorrnrntosqpoqnsmposmqtnjwrnmsrqtqgqmnnpmsrloplnnopmooltklrwpknnpuponojhortrqoptmqtoqqqotunlmjsuqoortuptsiprtlrxprtqpponotoptnpsmpqnommtqmmklpqsploopqmsmqomsqisopppopmpntopomsnorrpplmnoormsoxnrppoqnwvppwnmtsvlqqtnrqltsqlrpnrompojsnlsiopjqqqmrpsktntunopusrqtoqqmppnplrrmsplvmklonoonrpnmoqptsrtnountoopprropplnrqnnkmvnoltplktmswumopnrlolnlrrssrpoonimhuivirotspornmnmnrjnpuqlpooptrtroursopkumlqsrutqoopvprprqqtjooqpponnqplqorqlrqpnplnnrquuulrsvrrpnooqnnrqrntsosjqtlltiqqpomnrrqntmkrnupsqmnqptosnqkopqqtroroqqlnnlrqqpjjmoqsmopqppqsuporxqjqopoopomprltlqptnqsvtloppmoslmlnlkkpqrpmqnpunrqknpugqrorrroqmqloqtnnponlnmonvlrtqomoppknrvnosqpgpukvnmmspoptqrqmpoqsvspnqposonqsrtoptqqoqmtunmonuhqpmqjrmppjpotrmookqhvtotootosskpoqtoomspkprmlpqsmpsorntpkmotssgorqknrsqpnmosonwqqpnnunoqttmlmoonlovtnnvtprmrrqtrrhmsrtqprppnqpqnmmrpsvmsutkrtplqolvsonlqnkllmqqrsqnqltsoqmlpmomplrtqmnprnjnupkqotqntpoqmsipqmmllunpuuqqkonqnqmjnprooqmnlntntnmvqnlorouorqnsqsnptmktunppurqrumuslponumjlqnrpnsptstjsmnorqqptukrjoptoortsoqutqspqqpjrlrlqjnmuqqpqqnmurrnrwslontnpnqnlrpqqqqrmrlkrnmqqnrkwpomiqsnjrsqllmtskqqsqlpsoqkpotirmtjoonspjsmotultmqnptoornktosnvqomqnrlrsptoooqqqonosuqoqrrnnlnqpnqummussttovoiqnlkmlqsquqpolmrrlrqnolmxpuqlsnqqqokroqsutnqmpsuokqtmkrrnrqqonnqvornsrpnlonrnrpxpmopmnnmmmppmpplulotpstojpsnmptprrnprqkxosnsoonrjtkqompuoqqprrunnnpsoqwluoxstnrtpquoxlqnpsrtlotnorqsqmnnosqoqyrlooqoqjrmrnppqnoqomnorvrnrnmqqrnnrwnnqqsotqpjknonmkqopmmmsklnqnnpmtornrnmqttporohlrqrqqsqpmltqlsppplqwqrnnrspqqrqnqqllqsvlonjqpqqsoptnstrsopoqjttuouosoutproqtsljxsqqnomtkjvgtplrqkrvooswrqtvtqtnmqsponsorrjonouolwntolsrmrmvpqjmopposqnnpmmrlnqhsqnmmololppvqrpkqqmroltlmmqsqstqqmqopmoqrpunrnnqsnqmutlqpsknukkrqnnssomoopmqopopqmonwmprsspopprqmsrwpnrtsqnqnrmtotpmkrqppttpukomooolqorkunonnrurpunpnorpqqxnqnpqpqsmmojwsmptqwnlnqntsuuspnkorkntokmkmsmkoopsuqnopwmrnosjroprposnipxopmnmntronngrntpplnwnoqnqppkxnksloprmqqtwnqonkpmltnhpvmqmntornuosrlonqrutpqnjqsnplooqlosnnsoqpspnvpqonqmnqiopmklporpxyoonrnlmprssqrnqorprkmrqvssqnkppvmqnrlspnoppnnoqmrutorvjlnqqoqnkpsqqlrqqounprormqqqkstuqqpqstnntqttosrrqnnnortsooposrqqpojsrunsjnnlhojtqvnnrrrwjslpnrqpsqskpolosuosnqouljookqvsmsoqvrrnosnrrpmopxnsqprqovoqtloqsnnslpnqmoniooqottnomrrmolnrkniprtrnlsoopplntnotqqmsosoorrypqpsmlpP5 96 64 255
nosnsmqnmqqsumogxnpqtnostqjrnrnqprpkkqrvrmnloomqopmovoqrlllrokplrnqovmssppskqpmpqjnntplotortqrpsinjoorolusspnjqmrlquqsonsnropnlqmonnvrmppumurmsojromnppsssqqpnspoqpiporsqttqprnlomqtoiqtrotkpmqrqqpkuukmorsmlnnmoykqqourllpoqrlloqjpnrnnornllnmprotqoopsktosrktrsmtnsrqprpolrootnyupjlsqxsornnqwmmnnmsnsnqopnlqpnoqmnoqkqkmrrtroloqpijlrnqqlpntoppojlstyrmlmnnkssollprnpsroorrskqpqqmqppnppwrponpnnsnvlnmopttlirsupvqqopmqnopqoqmqsropksptortmsmhtrsppsmqspmrqlomotoqsnrnpkumsqpsqossmkoqmknuptnmjsqorrrnmmronmornosppspnpppnorrplprnusqmonrprmrsoqstrpmqptnksotltvqnmmrpoorquoomnnmonpsopqunjssrroqmnvpornprljomosnklqyqgnjmtvrqrnvsmoqmporlrnnoltsmomolqqnopqoomqtisrtqlqlsqmrnorqlposwokmnmnukrprtqnlrrplqirooqklnmmtnrrsqprqlpknopulmpomlqmqqspqonqrxtrmrroponprmssnmnpnpqpgnrktnmqpolprqspokpmmmrrnoromnrtjsqqmpmooqpsmmkponpxosprqosrnqnrlvmsprqttnoqptntsroorpwsklmpolppnpkpjqkmpklmtjnnknltswpnqoqokjrlpokqrrvnnlkvspmspprotolnkmlhqruswkmlopmnlunvtrnsmknnvpqppoomoolrnmnqoslsqnspjoonnupqopptrtpkqnnnmmnqloiqrnqnqypokjqompqqrjpkjqonqisqpvtrmsupkrnqnrouqsrmnkmmknnnpqoomlorqqrppqlprmlqvoomploqkoksroqprqnrlpsssnlsouprpppsqurponmupqpmnluulpopsnpmuppplskquqvkpokpsmmnqtpsqptupqulpmlmqqmrqnmqntuqrtkopopttsrquoirssosqtoornqronpuunlspqmrtpktqpnokmspirnpkmtrnosnspjtonnqunosporussstqprjpsqqjpoopnqqqpnpjnrpotmrmsnoqlwnquqnononsqspkrwmqslovpppopqourlupqipqqnnqqsprkqrnstsmosqnnopssruprssovqqinmmnplloskskvwnrptporwonsrnpopuorqpqrqpusqnnqrukplypnprmqlpvonmsmoomppsqjnqntnpurrnpmrqpornqvqproonopmqqqnkspopntqrpqqolvswqqnrlpotskrotpsppruksqoopsjoqqstvjtrynnsrnpqmourpqrnsqnournpmprrnmpnqrrmqqqosrmioqtmrxppoqpnrlomplpolppjsvlrmnnrqpnnmtpppqtnmqkllpropnsrpqtrsnvqnsgsqopmsomumpjlooosonulmlqonwoqhquqtmqolpqqnosmmqponpnpnnqrrrlvqpoptspoqonqmovrmrmoqmvlqrlottnrrpsnnmrqqmvokpnlqtvrsprnloormooqsupptnqjummsqrrpsqqrotopqqnorioouorpprsrsslrwtoovmonpprsjqpqmqnnopopwlstkmjqslnopnrqtrkrmpriosnlnwqsooppnqpqtijqrkproppqvpppupjpltpuqnppjooopprqnqqnkootsqonrtrvppomnqpqsnrqjqommornquposnlqnqostmropurslrtriopoopropjsnnmlrqqllklusrqoprmmonmppmnspqrnoqsuooopqqmtqitoqpqnpnpporpmromnntstjpsroqwnqonnmkrluoonsmnonnqtoumrnqosoqknokqprptrqvqsrrnlstrslntqplomoksoroqsoktlnvrmrmnoojppnqsprrnqppptqponqpomrqlqsmnptqooqpsouoltruoksrtmqmppostsprwpkinnqnsntmqpqlqqpojsqtqgosuopnplsmsponunoqkurpnnporlsjrsjsrpnpopoollqompqrormmrsmqrpnqprlqsurnptpttqmpuslqsplptpunupqkqnsnroqsoopmjqstwopkosrnppopkmuqpulnostnlkoqrourrnsponurqkrstmrpoovqusmmqoqqnqnorwrolomlrqnrjrorlmtnlpplmjqsnqltopopnopqnpppopoqkmsnqtqoprsjrnsmspoulputstpjosoorqsnrqnonnlrmnqrnknsttjsoplkonqrskosljqvpqpnroonspoprqnqnmsqqrpilvjppnpptjnlnlolpoqlnusomprlonlnuttntltronqvrotvsluqooqonmrqijommqrnltsmssonosmrropuotvqsrplkipmpnlsroojnponqqpvoprroousipqrrmrqnopomppnplolqnntomonsoniqspjrvnnmnqjqspprjrpqotnkrjltlmjmnnorotoppqvqlswmujormolkttprtsssmruposmnprrsoronkspuprqqonnkvnutpprlnmntomrqnsmrshusnmnsqqlsmoqxtllovpmppnslsqpnklmspqpnmprtkoqrnoroqmovtqopqqqqqqktkiosnqponlpsollnoipnrnnmrrplnljvqqmpojqmslsmpqrvrsjprlmssrpmtmnsptrkqpluosnpsqrqprmmtrhkosqosqnpnqpwqvqopoprsrrspopyklpommonvollromnskorsnsvsrrnyqsmsomrnqrsrmqonpooqoojrpqikpqlpmroxompmrqonrrqokssquknipntpkplpqqtsqnmnnqhptlvlnstqnpnroqotkrnpnorrnrntosqpoqnsmposmqtnjwrnmsrqtqgqmnnpmsrloplnnopmooltklrwpknnpuponojhortrqoptmqtoqqqotunlmjsuqoortuptsiprtlrxprtqpponotoptnpsmpqnommtqmmklpqsploopqmsmqomsqisopppopmpntopomsnorrpplmnoormsoxnrppoqnwvppwnmtsvlqqtnrqltsqlrpnrompojsnlsiopjqqqmrpsktntunopusrqtoqqmppnplrrmsplvmklonoonrpnmoqptsrtnountoopprropplnrqnnkmvnoltplktmswumopnrlolnlrrssrpoonimhuivirotspornmnmnrjnpuqlpooptrtroursopkumlqsrutqoopvprprqqtjooqpponnqplqorqlrqpnplnnrquuulrsvrrpnooqnnrqrntsosjqtlltiqqpomnrrqntmkrnupsqmnqptosnqkopqqtroroqqlnnlrqqpjjmoqsmopqppqsuporxqjqopoopomprltlqptnqsvtloppmoslmlnlkkpqrpmqnpunrqknpugqrorrroqmqloqtnnponlnmonvlrtqomoppknrvnosqpgpukvnmmspoptqrqmpoqsvspnqposonqsrtoptqqoqmtunmonuhqpmqjrmppjpotrmookqhvtotootosskpoqtoomspkprmlpqsmpsorntpkmotssgorqknrsqpnmosonwqqpnnunoqttmlmoonlovtnnvtprmrrqtrrhmsrtqprppnqpqnmmrpsvmsutkrtplqolvsonlqnkllmqqrsqnqltsoqmlpmomplrtqmnprnjnupkqotqntpoqmsipqmmllunpuuqqkonqnqmjnprooqmnlntntnmvqnlorouorqnsqsnptmktunppurqrumuslponumjlqnrpnsptstjsmnorqqptukrjoptoortsoqutqspqqpjrlrlqjnmuqqpqqnmurrnrwslontnpnqnlrpqqqqrmrlkrnmqqnrkwpomiqsnjrsqllmtskqqsqlpsoqkpotirmtjoonspjsmotultmqnptoornktosnvqomqnrlrsptoooqqqonosuqoqrrnnlnqpnqummussttovoiqnlkmlqsquqpolmrrlrqnolmxpuqlsnqqqokroqsutnqmpsuokqtmkrrnrqqonnqvornsrpnlonrnrpxpmopmnnmmmppmpplulotpstojpsnmptprrnprqkxosnsoonrjtkqompuoqqprrunnnpsoqwluoxstnrtpquoxlqnpsrtlotnorqsqmnnosqoqyrlooqoqjrmrnppqnoqomnorvrnrnmqqrnnrwnnqqsotqpjknonmkqopmmmsklnqnnpmtornrnmqttporohlrqrqqsqpmltqlsppplqwqrnnrspqqrqnqqllqsvlonjqpqqsoptnstrsopoqjttuouosoutproqtsljxsqqnomtkjvgtplrqkrvooswrqtvtqtnmqsponsorrjonouolwntolsrmrmvpqjmopposqnnpmmrlnqhsqnmmololppvqrpkqqmroltlmmqsqstqqmqopmoqrpunrnnqsnqmutlqpsknukkrqnnssomoopmqopopqmonwmprsspopprqmsrwpnrtsqnqnrmtotpmkrqppttpukomooolqorkunonnrurpunpnorpqqxnqnpqpqsmmojwsmptqwnlnqntsuuspnkorkntokmkmsmkoopsuqnopwmrnosjroprposnipxopmnmntronngrntpplnwnoqnqppkxnksloprmqqtwnqonkpmltnhpvmqmntornuosrlonqrutpqnjqsnplooqlosnnsoqpspnvpqonqmnqiopmklporpxyoonrnlmprssqrnqorprkmrqvssqnkppvmqnrlspnoppnnoqmrutorvjlnqqoqnkpsqqlrqqounprormqqqkstuqqpqstnntqttosrrqnnnortsooposrqqpojsrunsjnnlhojtqvnnrrrwjslpnrqpsqskpolosuosnqouljookqvsmsoqvrrnosnrrpmopxnsqprqovoqtloqsnnslpnqmoniooqottnomrrmolnrkniprtrnlsoopplntnotqqmsosoorrypqpsmlpppqoqsooqqlrrlkovqspnnlmnuqlqnlnlnpuorsmnquooshjqsnqrmvmpmpqkrvmuxnrnsunnpkmmrqnrpsqnlommmpipumqkqtnktppnpurotqunrtjvppksmqpuuqrntlrrpopomsqojpoqnotornpnonuqjimttmqnrjnrmtltostonrmqlrrptnnqnklrqrjlnlomnpsvrtpnhnjnnrntmontlqpkmqponrktloqmqtmksrpjrqokosllnqoposntlqjpprrvolupmsorommpsqmplpjplosupstupsmsrspmorlspolonnrpsoqrjnsojnornnjqppoopjrpqqotiqprptssqtwplnqtmumpimpqnmokomqqrpmqsxprsuqpooloqlrjpstrqsqrtnnpqmrophpmjrrqsmktnonrjrrnkqloronnmtptnlouoroqxoilonnsjqkopprprqnrkssqhqnntounroljsttkpqkvmonolproipmsttmkkkolnnnmtnolqknpiqpmtrsmtmpjpropptsnmmptmqlkmpsnmornjotnotqkrpqpnpoqpoqlnmnpoqoqlousqprlgokqploliqtrqnqmkpqnqllootskssrtprvvqtpktstrprsknonprpqsrmkurprloomtmqrmqspontprpossgqukqpqkmoqlolvqrpltopsqqinmtqssjwoorrqmmivssrtqqopmonnlqioorqttvqotnsoqonowmjorwpomnpkomsvqqqmspqrrllpopqpsqpnqptuorpqmsnppqnqvomqnnivqttuP5 96 64 255
oournrllmuhptqupuqrqqkltpwkmplinsrumkurqqlqohonmkqqsnqqrosrptirwtsvjpjsllolqqqlsqqmmtmnnoqnoqrpslwpqjpoprhpkrrqnrnmthtutpornqnqppjmsoxptompqolnrnmmplsnmrrumrljmrnqnqplqnssqsqorpmqpspsmqomstmqvooqspononouuqonqmootksrponqqqsqqnqlponqnmqpqpmpnotpomroknsnqqjumosqpslrukmkunrnoqsvqntlslnoorooptmrrpnoprnonlkqionmoojmlmtousuomqpmumpsqprrlonqokmqkolqmjqsnstnpkqutossonqumokiuqnpqmosongortluosrrtromqsorprqnrjiqrspsnqortroonktpqpwpsrmnqlqkmolmmstnopoooontppononotnnqrnospoqpkrolmmromqopopqnoprssnoqkmmtqqmpsrsmrmroqkimptttlurjossrqprpkoonqsupsjqponktnsmsojoopnpnsqyuqhrxpqtsspntropvmqjqrtqotorojsrsulqlooqtpmpprpyroqjrpjopnmlnslmqmosqrruqnoqvqmlnprmqotnqspoqormimpmpqrkvrpoulmmqsqqqnpnmrqomslosqrlsmrsyqmlolossrnkmpqpqlmoqtrttqqtkqpsmmsrusssmlrmonnutwosoqsmqrnnkqsoootupqokopppqrnnnkrlppolqrmoqnoopprqotptxlsmhkpokptinrqqunjonsutluugkonsopkqqqimoqroqrwqnrqiqoujvnurpsrstrqrlnmspqqppuuhoqomqnqppprppopmtqoousqqqmxowolsmkvsvospjnsrntprnrowhsnnqpslsppvmprtotomssmnmquqooimnourolqoloqnmloqoonrtpmtnlssyrnnqrnornqowllooosqrrnnrqoovronuqpoqnxuonnuqksruwppnspmusmmqrkiqtppksoptmqrprmmnpimlmqkrstqosjssmpmlnploolqntspptqttsukrpoounllilqmmsrtpkroqmqstoprsotqnutnrnqrwtplpqnrrorqjqqpprqpjsrsqqsoqmqsttjoposptoppruqmxmqnqpvrppsqslrqtolmmqjpkkrspjjoqkpsostptqkmtmmooisposmoqosslsroolorlpvpupmlqnossturstpwqonprsgqiqsnsqtlqqinnommpqsmrmttppppwuooponoshpspqrsvqromotpropuukvoprnqutmopmrtknrnmpsrkoqrsmsjojvnnpnpsroqlmosltoprkmlinorsqqnonopprooqtqnorqvtspqpnnprrponpjooorippqtnrrsxpqwqlsolqnrpqoqrmuppqqkpsqqlkpronomnosmntmltoumvmvomrorrpnqlqvsonmspmuprqquqqovooptsroimosqjopqromnrssurmopnppotpisqpglisrmqlsoppuittotlqppqqooqoqprmklmmqpooumpspspsnqokpqmnmqopnjpprtlppkxolpsrrprplmpgrpjumkuspqpooqrpssrnwqmmornnnqmnnormlstwunsvllokiqtoltwqnulqrrkptpkonosnsmqnmqqsumogxnpqtnostqjrnrnqprpkkqrvrmnloomqopmovoqrlllrokplrnqovmssppskqpmpqjnntplotortqrpsinjoorolusspnjqmrlquqsonsnropnlqmonnvrmppumurmsojromnppsssqqpnspoqpiporsqttqprnlomqtoiqtrotkpmqrqqpkuukmorsmlnnmoykqqourllpoqrlloqjpnrnnornllnmprotqoopsktosrktrsmtnsrqprpolrootnyupjlsqxsornnqwmmnnmsnsnqopnlqpnoqmnoqkqkmrrtroloqpijlrnqqlpntoppojlstyrmlmnnkssollprnpsroorrskqpqqmqppnppwrponpnnsnvlnmopttlirsupvqqopmqnopqoqmqsropksptortmsmhtrsppsmqspmrqlomotoqsnrnpkumsqpsqossmkoqmknuptnmjsqorrrnmmronmornosppspnpppnorrplprnusqmonrprmrsoqstrpmqptnksotltvqnmmrpoorquoomnnmonpsopqunjssrroqmnvpornprljomosnklqyqgnjmtvrqrnvsmoqmporlrnnoltsmomolqqnopqoomqtisrtqlqlsqmrnorqlposwokmnmnukrprtqnlrrplqirooqklnmmtnrrsqprqlpknopulmpomlqmqqspqonqrxtrmrroponprmssnmnpnpqpgnrktnmqpolprqspokpmmmrrnoromnrtjsqqmpmooqpsmmkponpxosprqosrnqnrlvmsprqttnoqptntsroorpwsklmpolppnpkpjqkmpklmtjnnknltswpnqoqokjrlpokqrrvnnlkvspmspprotolnkmlhqruswkmlopmnlunvtrnsmknnvpqppoomoolrnmnqoslsqnspjoonnupqopptrtpkqnnnmmnqloiqrnqnqypokjqompqqrjpkjqonqisqpvtrmsupkrnqnrouqsrmnkmmknnnpqoomlorqqrppqlprmlqvoomploqkoksroqprqnrlpsssnlsouprpppsqurponmupqpmnluulpopsnpmuppplskquqvkpokpsmmnqtpsqptupqulpmlmqqmrqnmqntuqrtkopopttsrquoirssosqtoornqronpuunlspqmrtpktqpnokmspirnpkmtrnosnspjtonnqunosporussstqprjpsqqjpoopnqqqpnpjnrpotmrmsnoqlwnquqnononsqspkrwmqslovpppopqourlupqipqqnnqqsprkqrnstsmosqnnopssruprssovqqinmmnplloskskvwnrptporwonsrnpopuorqpqrqpusqnnqrukplypnprmqlpvonmsmoomppsqjnqntnpurrnpmrqpornqvqproonopmqqqnkspopntqrpqqolvswqqnrlpotskrotpsppruksqoopsjoqqstvjtrynnsrnpqmourpqrnsqnournpmprrnmpnqrrmqqqosrmioqtmrxppoqpnrlomplpolppjsvlrmnnrqpnnmtpppqtnmqkllpropnsrpqtrsnvqnsgsqopmsomumpjlooosonulmlqonwoqhquqtmqolpqqnosmmqponpnpnnqrrrlvqpoptspoqonqmovrmrmoqmvlqrlottnrrpsnnmrqqmvokpnlqtvrsprnloormooqsupptnqjummsqrrpsqqrotopqqnorioouorpprsrsslrwtoovmonpprsjqpqmqnnopopwlstkmjqslnopnrqtrkrmpriosnlnwqsooppnqpqtijqrkproppqvpppupjpltpuqnppjooopprqnqqnkootsqonrtrvppomnqpqsnrqjqommornquposnlqnqostmropurslrtriopoopropjsnnmlrqqllklusrqoprmmonmppmnspqrnoqsuooopqqmtqitoqpqnpnpporpmromnntstjpsroqwnqonnmkrluoonsmnonnqtoumrnqosoqknokqprptrqvqsrrnlstrslntqplomoksoroqsoktlnvrmrmnoojppnqsprrnqppptqponqpomrqlqsmnptqooqpsouoltruoksrtmqmppostsprwpkinnqnsntmqpqlqqpojsqtqgosuopnplsmsponunoqkurpnnporlsjrsjsrpnpopoollqompqrormmrsmqrpnqprlqsurnptpttqmpuslqsplptpunupqkqnsnroqsoopmjqstwopkosrnppopkmuqpulnostnlkoqrourrnsponurqkrstmrpoovqusmmqoqqnqnorwrolomlrqnrjrorlmtnlpplmjqsnqltopopnopqnpppopoqkmsnqtqoprsjrnsmspoulputstpjosoorqsnrqnonnlrmnqrnknsttjsoplkonqrskosljqvpqpnroonspoprqnqnmsqqrpilvjppnpptjnlnlolpoqlnusomprlonlnuttntltronqvrotvsluqooqonmrqijommqrnltsmssonosmrropuotvqsrplkipmpnlsroojnponqqpvoprroousipqrrmrqnopomppnplolqnntomonsoniqspjrvnnmnqjqspprjrpqotnkrjltlmjmnnorotoppqvqlswmujormolkttprtsssmruposmnprrsoronkspuprqqonnkvnutpprlnmntomrqnsmrshusnmnsqqlsmoqxtllovpmppnslsqpnklmspqpnmprtkoqrnoroqmovtqopqqqqqqktkiosnqponlpsollnoipnrnnmrrplnljvqqmpojqmslsmpqrvrsjprlmssrpmtmnsptrkqpluosnpsqrqprmmtrhkosqosqnpnqpwqvqopoprsrrspopyklpommonvollromnskorsnsvsrrnyqsmsomrnqrsrmqonpooqoojrpqikpqlpmroxompmrqonrrqokssquknipntpkplpqqtsqnmnnqhptlvlnstqnpnroqotkrnpnorrnrntosqpoqnsmposmqtnjwrnmsrqtqgqmnnpmsrloplnnopmooltklrwpknnpuponojhortrqoptmqtoqqqotunlmjsuqoortuptsiprtlrxprtqpponotoptnpsmpqnommtqmmklpqsploopqmsmqomsqisopppopmpntopomsnorrpplmnoormsoxnrppoqnwvppwnmtsvlqqtnrqltsqlrpnrompojsnlsiopjqqqmrpsktntunopusrqtoqqmppnplrrmsplvmklonoonrpnmoqptsrtnountoopprropplnrqnnkmvnoltplktmswumopnrlolnlrrssrpoonimhuivirotspornmnmnrjnpuqlpooptrtroursopkumlqsrutqoopvprprqqtjooqpponnqplqorqlrqpnplnnrquuulrsvrrpnooqnnrqrntsosjqtlltiqqpomnrrqntmkrnupsqmnqptosnqkopqqtroroqqlnnlrqqpjjmoqsmopqppqsuporxqjqopoopomprltlqptnqsvtloppmoslmlnlkkpqrpmqnpunrqknpugqrorrroqmqloqtnnponlnmonvlrtqomoppknrvnosqpgpukvnmmspoptqrqmpoqsvspnqposonqsrtoptqqoqmtunmonuhqpmqjrmppjpotrmookqhvtotootosskpoqtoomspkprmlpqsmpsorntpkmotssgorqknrsqpnmosonwqqpnnunoqttmlmoonlovtnnvtprmrrqtrrhmsrtqprppnqpqnmmrpsvmsutkrtplqolvsonlqnkllmqqrsqnqltsoqmlpmomplrtqmnprnjnupkqotqntpoqmsipqmmllunpuuqqkonqnqmjnprooqmnlntntnmvqnlorouorqnsqsnptmktunppurqrumuslponumjlqnrpnsptstjsmnorqqptukrjoptoortsoqutqspqqpjrlrlqjnmuqqpqqnmurrnrwslontnpnqnlrpqqqqrmrlkrnmqqnrkwpomiqsnjrsqllmtskqqsqlpsoqkpotirmtjoonspjsmotultmqnptoornktosnvqomqnrlrsptoooqqqonosuqoqrrnnlnqpnqummussttovoiqnlkmlqsquqpolmrrlrqnolmxpuqlsnqqqokroqsutnqmpsuokqtmkrrnrqqonnqvornsrpnlonrnrpxpmopmnnmmmppmpplulotpstojpsnmptprrnprqkxosnsoonrjtkqompuoqqprrunnnP5 96 64 255
olppvqrpkqqmroltlmmqsqstqqmqopmoqrpunrnnqsnqmutlqpsknukkrqnnssomoopmqopopqmonwmprsspopprqmsrwpnrtsqnqnrmtotpmkrqppttpukomooolqorkunonnrurpunpnorpqqxnqnpqpqsmmojwsmptqwnlnqntsuuspnkorkntokmkmsmkoopsuqnopwmrnosjroprposnipxopmnmntronngrntpplnwnoqnqppkxnksloprmqqtwnqonkpmltnhpvmqmntornuosrlonqrutpqnjqsnplooqlosnnsoqpspnvpqonqmnqiopmklporpxyoonrnlmprssqrnqorprkmrqvssqnkppvmqnrlspnoppnnoqmrutorvjlnqqoqnkpsqqlrqqounprormqqqkstuqqpqstnntqttosrrqnnnortsooposrqqpojsrunsjnnlhojtqvnnrrrwjslpnrqpsqskpolosuosnqouljookqvsmsoqvrrnosnrrpmopxnsqprqovoqtloqsnnslpnqmoniooqottnomrrmolnrkniprtrnlsoopplntnotqqmsosoorrypqpsmlpppqoqsooqqlrrlkovqspnnlmnuqlqnlnlnpuorsmnquooshjqsnqrmvmpmpqkrvmuxnrno^XWYUVW[ZX[lsqnhXimmpipumqkqtnkpYZWY_[ktqqWntjvppksmqpuuqnWplrrlXlomsqojpoqnotornpnonuqjimttmqn[=AE@G?GBFGBWrmqUE[ptnnqnklrqrjlW?B@ACF_rtOAQnjnnrntmontlqO>VqpoWEJtloqmqtmksrpjrqokosllnqoposnthJ=UY\[`XU_CXsorZ@Xpsqmplpjplosul\^^Y]@^rXC@crlspolonnrpsTDEansofGBWnnjqppoopjrpqqotiqprptssqtwpleFGXumpimYDWmokX@ZqrpmqsxprsuqpooloqUES[FGFqsqrtnnpqmro[;CLjrrqsd@GYonrjrrnkqloronnmtptnlouoroqxo[?B`nsjqUBZprp\DXrkssqhqnntounroljs^GUCD>YmonolproipmeGG@\kkolnn`@G`olqknpiqpmtrsmtmpjpropptsnmmp_@Fckmp]AWornTB^notqkrpqpnpoqpoqlnWAEBTB]lousqprlgobFC?HliqtrqnqX>EhnqllootskssrtprvvqtpktstrprskSBGlrp[F\mku[C[loomtmqrmqspontprpYFFLIHeqpqkmoqlohODTCVtopsqqinmYDLojwoorrqmmivssrtqqopmonnlqioorPG]vqYGXsoqXANwmjorwpomnpkomsvqqZ@RfDMrllpopqpsqOAPCGoorpqmsnppqMDUomqnnivqttusspnpkppvooplqnplkEGhmpWHVlorYEIUtpronqpmrppkoponnZC]XESnmpktvqkhSELXCSppoqmiqqnttmG>Vqornpkmoprmpmjpopmspotmnrpm^?PpwqWA]omx]?BD_ronlqmqpqsotnskpWBWIDftrtpyhql]CFfO@goprsonovolquhAD^inpsjpnnmrqqqmmonsqprqolpuPDdnprVESmkm^AXACdttplnrlpqnoppjnYE\B>knnrolnm`D@ccDQgmkqsmlpqvpmolbFFaonqmnloptntsnoonphpllmmpfFJmmqm\GUqooXCVU@AhnovrotonqmqqqoYC\<MkrqtsmkhDESpO?Znqpioqnyptorslj[GKhnnrkolpnntqtsqpsnoonrrkTGZrqjtXDXttpWEZuTBBoorummlvroplplZJYA\qnsqmusK@RnfBI^V]Skqrsj]hqqmmnrXHCmrompsmqrpqqmosqkonqongCBlllqpXBVqqi\DH\oLCOmssjjonpporpsV;QEgolppon_HPrrY>EDF@BVqpnRCUumogom`@C_junmmqqqtoqkplnporoqsXEUqptnqX>YpgwYBDGIdEATopmprkpornqwZBAGkpuppswjVnosr^W^UACkppmjHDQunliQABUljlowqqorppolqvsoqvwqoN@hnvpqoWG^wnl]>cOCBTFG]qpqpqplotnpbGDTrpnmmsopqusoqvw\DDkkskpqhBAWnO=>K]omonivqwtsontsrnqplmmr_FMrjunsqZH]rjkYB\q]AEEEAdnsmpmpmppnZ=DdmurproonpopqlqaE@csrnrnqlaB>HEH[pqvqmorpprsprprknlqmsrpqOB^ulnvrtULYomoXB[ptiUG@FFgnrnplknto\@CmuoplprpmplrqpkKCXpnmnpuqr_HC?TepoovrnmqnsupqnsumqopkklqhEDinnopijbB^prkY@]mmomcJIDKskoqsonor`GMqrkrqtnoqqspqrH=RnqpsopojSBCKFHksoprsroqquropltpqtrorpqqWDToqsruuuXB\qmpWCWmrnplt^ID]tukounpwXGYmqpuqrmnmmmqs[DOrttojusrW=IBC@CXqssoonpqrrkolsorsjmrpnorlWmlkuppmlpUmqxsjUonltuntmkajsuporoqpjXlpoqqsrpqvjssqjZlpnitskoriZZZ[_YmqlorpkvonqnmprpwookxorruntppnpmppptrpmsplsrpooslqqlqxqrnpptsrnpontorkjmmourpkopqrkonprokormmpqpoulppntltmuqtqorlmuroovppowlplrlmpktmqnsnospkmloqpqpsolnxlsooqqprprpopoqpiloomqwqnonsrnnqpnprmqporpiloprgqssmominjplnlmqohnupukmoqvjrurppsnqpsopnrjpqrpopoqsoqppqomnqsqmsquqkrouuqirptspsoqqnnojtumslitvnnppnpqntrsplopmpprsltmrnmppmpnlrpqopntnnlpksqmorstwsplsrnlrpoorsnrqjmrrntoomslqksqstumnsrunjnqqquqlrmlnnjroowqrqqrpvqtsrjrnosrmtomppsqqstsqmpupsqssntoskpjtqpqsunyoopknlnoppnkonsrptqmtutoknssmqrnjmsorronmnqvntkwyomsplvosoqosnookormtqonrokowppqmomopoplnsurwnuqppixnpprmnussnnnmnrsolpqsolmrmttqilqovoyvsvmrmnnsrpqrnvrmrnsrvorlnqpnotpmmnomkqumstmrsqrsqposposqsprnluprqvqqomqsrqmnrsrrolnqkpqoputojmpsqnqqlmsroopZoqniolrooqqptpgSW[XWZjlvpqYjmokWkpopmksnpounpqornonh\lmjrjotnpfXgrrmqmmutrkrpmrnpqrrssunsoqljp[CWsrqqkrmoqpmorXDC@?C>Vnqn^BXpoVGMsnqnoquqrrmnoolrmm\CZtqmkkqmt\FSlqsoorllqllnssttmlirmsmorpsrm_D]xpmnojrrpuqrkjDAVYZ]orpl[>ZoomKJVolsnprkpsrqoqurtrVAYtpvwtmnpfDNnoopurruvglqornqsotmrxqnqqpooZGYsnlurrmknqqprmM>\rqsooprX@\tppiH?\irnjmskomrrnrqlkT?XrktqpuonnEDhpsonolunrlvqsnmpqorqqvqssmotXF\stspsoojqtspjrbANplpomvmXCZwonp[<K]stnkqqnpspunpppZC[tujptomqnT@`snqrvpqvnnsplsktvmisorplqompZD\lktnoloptplsrqnM@gmpongnZEWpknqlbAFgmmmqnkpolsornp^D]pormlrtln_DUlnotqnlksnujqlnrnosrquqjV]XZWBWvprplsroqpnlpojXFRooqonmWKWrpvuooUDGpnspqproroppsp]C]pqtmtrwknhGGoqlrlkotomlmtmppqtpnnqoZ@B?B:ASrroorrpsqoprnlnbFClurpsoY@YkquljrpQCSjvmqqoppmopopYCXosjwppnsuuOEjlnprnpoqvntmqrorotmrtpl@DXTVC]roormpponpnrorptQH\nvstp`IYnssuqhYDNiknopoionoqmrsT@\pluprprprlWD\rntnplrqmpkktutrponssmlWF[k[CYuqpnsmtpnrrpnsrpjFLmnvnqVA]osmpoW@Fiontpononmonoko_>WrlstosopnjbARnnnxsrsokppspnhqrrnvpmlaCSsX=]mppsnnorojsrurlnnOActqmsXAYjuqp`?D`sorppqhsmnpsrrtXFYqmplqljqpliFInqtqriookmqlqoqlnqornsrqMCeZ@\kpnprnsppppovlkll]@Qpsml_CXrnicCF]tlsorkunsmrmppupYFXoqmtrstqnppLDepoivmrqpntnloolqiprppkv]GS]EYpotpnqouompqoprnqxDBgnqq^@]XZZKDSustqmporpnrliUkwoYE[kpqqqpsmkZpVCUputpplmqtmmkmqlqrprlsmojGFWDUooquoopnnrnqqomormZE\sruZDE@EEDQktmqmloujlrmnXIKuoYKWqnwoouupLC\eBOqmrnlmlnppmrsppsnoqkmnpjT@[=[tnouonspqskprsovlsZEZnlppWZV[]ZivkppomptkopuokK=[w]DRrotmrotTEAZnH=koujswnjnpnssqsnqqtmlmpndCIGVjqnwooktsunpqunnqkZE_rqopqiipsnloltruuoklnqpjqgJDRXB\tnqpmn_=@EUpZB[tnrqpmouppmtluosonrtnoqqN<FWnlsnmnmxpssmutuqmlZIYqptrolqmnnsqqsslpurprlmonr^H?YD\rqllsaF?[EVq`BPvrlppmppolnqmqovmnirmomt`@C[npprrprnrrmqrsorml_EZsnnprurpumrrhpnmnqpkhjqsoon[BIG]mjvskFF]YB[niCBoprrnmsrnrotrlorrssrromnjIG[opqnlqmqhVbZZ_[ZW[^DYopunloptnhttrvrmnsrrnhtpjprsUBF_puplMEUW^FU\YOEfoqptoorinuorslrolqoprrrsPEToqkorpnp]A@FEADCFBDC[pnqtpnmpunpnwqpuoqqspoppqmpsrTDYrypXFCF=CAH@C??Zqpyutlomrnormssrjturmmoml\mnlqrtpoqh[ZVWbYUYXY[nrrtptplmulpklrnppooqpokrsoqqmpXnllrl[[X[]\UZ\^PmpospqrmprnqsvmpqwjrssqpojloolpqqvqprukkkplqppsvnnpuimrlntknpssposqnsmrtqlpnqopnurknmqmtqrxorrmwqoqlkplsmoknqtqoopsqqlrpnvnopoqloproswnlpljskplqptkntmlnnrmqpqromntqnowruplmptrpwunpomrsqjqomvqtnvnrjrupmqjpworqrmtmoompjmsrmmqpnnmplnoqqtvqqnplmnrurrqmlpgjnnsprsqlpmnopprtsprqnoqsounpkpqoolrttmmommullrqnptqsppqprnqrwpounpqmkorpqursujqtkjomqmorqrlnmsmpmsvmsqmpsnppttpuqhkqpotpnqlosmomksmonlqpvrpxoovqopqrqqspsmtwnrluutmkmmsrsskrqonospnqqppmqlvowtsltrroqwplkooquqponnmpspumopsosponrpkoljmgojplxorwomsrlmoskrposnitrokopnrvlnlqoktpvrqrvnsporsrrmonrrkmqpqsqqltktnltsroptprppqqoprhmqmqrmpmqsmqokptqnnnqshoookopqvrppropkoorlnrssmmorssrknlooqqsknrtmmnrmrjpsoxlnkmrsnsqqoupupmppmnltrrqmnrsjipsntqsrorokiqsnosrrwqnnoonroonosmoonpqsqnvosqttqqsrqsssqmvplkqsqhunqrnnlrojplsnmmttnvrkprroqptnoqoqommP5 96 64 255
nqkujspsuoutktosonsmusvijpokmnluusrlmtqptrspolrplqmqppnkroprlrqqrropnqrooqrprppoklqrnmrrrrlpnupqrnnqstrluoqlponqnunslmturlurssonprprvqoironoqrqkmoqnmvrmnrrtsqvpsqmupoumvvoltpoopqwqnumoqrouktmstntqnpsovnqopqlnpvmsposmpmvtnqpsppqnoosrmqspktmrsrppujwonmonnpsnmmmnponmoronrmotrilrostqotjmnooqpsqtrrrmnyortnlnpjssulrspplrqprwrpqmqxqwotqqlivprrisqmnmmtlooqoslprlprsnnkqqpsqpsnpsyrrirusqvoprrqqnnrljnmpmpjoqnoopsjssrounuqltoinrprnqpnnojssntrmlqnsosisrnoktospsrpsmonmrunomirrspmmnnrimnjqlrlosovoomnpqjrtrpnpmpmpqxprmttrppwolnormnmuqnoprjrqnpopopnpmmmrooomlnmiqplurrxnopqtqotpootnpossrppprnnstlonporrtomqvmrmqmrqqsqnhlrpmqmksomkopomprmoosorrsjlqrqqoprpmtmplnnosqpomklrtlolqklqssoppkqjqnlup\]Z^RYZWV^\nttqgXqrhnionrpmntqqlYW[VY]mplgWnnkpustrpmltrupZhrrmk\lpoqopkmqnorrlpqnrsrkntoolqqnm_HBAIFFICF>?Wqqo\EXmtmspprmopnpnTDD=CCBYnmLFUplotqproqrsooL?YnstZAPtrnqrtrmmrtxmrpopnqmlnllnroolpG?V[XYWUaaFYqnm[E\pnjpsmijppqpmkZ[]TYAZpQJEbuorqorsjpjtmXFFgunnlLESorqomrtmlsrqnopwjmnnrnrsprpili?B^nmrroZ@Ymnm]?[npvopnujnuqqqmsusmZDV_BFBnosqntnmknts_>FNrnonvjBF^ornqqntooxlmunypkttursmqutpmr^AEcmkuq_@^vgpZBYptmjngmojnpqoimusr\A^ICCPpnprqqnpqsmaB?EawmmnnpbDFctulrsqsnkyomqiqrrprpnpqqwlous_AHgntn[@TnquVGYqssmnstoqmnmstjpnpY?CBXC]noqnoqrtpqfEDEJpppjmokr[IBdlpxsnroqlrospmkjnmlpprornsqlmUDLnqrVAYpkuZIZpoppjlnknptnptsmspZ?CVI@mmrnnwtqpumFDQF\orukpmmtlVGGnotspqlotpqrlppumpnnruovooprtoLAXtu[A^mlo]CLmkiqqqppruklpsmrlsYHOfGNswpnoqoqpqP?PFEmwoptokpjmnMBQsmxkprpumqnwlqsurnrspwqomonrrHCdrmVAZksrQECTsjqrnpvposoqmpptoXH[YEQlmuhptqupZDK[DMltpwkmplinsnN@PurqqlqohonmkqqsnqqrosrptirwaFUjpj^?WolqZDAF\qmmtmnnoqnoqrpslbC\HCaprhpkrrqYECdM;iutpornqnqppjdHBcptompqolnrnmmplsnmrrumrljmPAbnqpUDWssq]DYEC_qpspsmqomstmqvoXD\CBkonouuqo`D@a`GIsrponqqqsqqnqlbBAcnmqpqpmpnotpomroknsnqqjubBLqpsl]HVmkuWEWZDHmqntlslnoorooptXE]CLoprnonlbF<ZnLB\jmlmtousuomqpmuXCHhprrlonqokmqkolqmjqsnstnR>[utos\BWqumX>RuVAImmosongortluos[EYEZmqsorpnJAWj`DF\Y]WmortnXknktpqp\CLnmnqlqkmolmmstnopoooonnCCinono^AXqrnXFE[qO>QolmmromqopopqXBKEisnoqkmVGPqmYFEF@E@[oqkR@OtttlurVDF\rqprpkoonqsupsjqponktXFOsojooZAZnsqbHD;NjIDYsspntropvmqj[EGIotorojsn\qlqhXYZYCFlprpuKBVjrp\KCAPhnslmqmosqrruqnoqvqmlnIEbqotnq]CYqorW<WL@CTG>arpoulmmqsqq[ACQmrqomslosqrlsmr^LFdlolosjGAVhSDCM^moqtrttqqtkqpsmmsrusss^?PmonnutaB]oqsWD\nZ@DHBBatupqokoppp[EA]nkrlppolqrmoqnaBCbrqotptx^F@=>E[kptinrqqunjonsutluugkonsNCXqqqimoZEXqrwZA[qilRH=IClrpsrstrqrUA@npqqppuuhoqomqeFC[prppopmtcKBHVlqqmxowolsmkvsvospjnsrntpiAFnwhsnnq[FWsppa@[rtotaIFFFjmquqooimYBQrolqoloqnmloqkHAWtpmtnlso\EAJDKjornqowllooosqrrnnrqoovroWHXpoqnxuoWA^qks[H`ppnspmaH@VqrkiqtppTFXptmqrprmmnpimU@Pkrstqosj\F@C@?AYloolqntspptqttsukrpoounlhRhqmmsrtpg[kqmqo]kprsotqnp]jrnqrwtpllZjrrorqjqqpprqpf\nsqqsoqmqo]^SXZXoptoppruqmxmqnqpvrppsqslrqtolmmqjpkkrspjjoqkpsostptqkmtmmooisposmoqosslsroolorlpvpupmlqnossturstpwqonprsgqiqsnsqtlqqinnommpqsmrmttppppwuooponoshpspqrsvqromotpropuukvoprnqutmopmrtknrnmpsrkoqrsmsjojvnnpnpsroqlmosltoprkmlinorsqqnonopprooqtqnorqvtspqpnnprrponpjooorippqtnrrsxpqwqlsolqnrpqoqrmuppqqkpsqqlkpronomnosmntmltoumvmvomrorrpnqlqvsonmspmuprqquqqovooptsroimosqjopqromnrssurmopnppotpisqpglisrmqlsoppuittotlqppqqooqoqprmklmmqpooumpspspsnqokpqmnmqopnjpprtlppkxolpsrrprplmpgrpjumkuspqpooqrpssrnwqmmornnnqmnnormlstwunsvllokiqtoltwqnulqrrkptpkonosnsmqnmqqsumogxnpqtnostqjrnrnqprpkkqrvrmnloomqopmovoqrlllrokplrnqovmssppskqpmpqjnntplotortqrpsinjoorolusspnjqmrlquqsonsnropnlqmonnvrmppumurmsojromnppsssqqpnspoqlRlorsqttqprnlomm]YRZ^[ktkpiZnqqlTqukmorsmlnnmoykqqounUhpoqrlloqfYjrnnornllnmprotqoopsktosrktrsm]A\rqprpolrootny^C=?FDK\ornWD`mmWALsnsnqopnlqpnoqmnoqTDTmrrtroloZCRjlrnqqlpntoppojlstyrmlmnnkssoW?[rnpsroorrskqphDAZYZWlpwr[BYpnjLA[lnmopttlirsupvqqoZ@[nopqoqmqgEKpksptortmsmhtrsppsmqspmrqlomo]BZsnrnpkumsqpsqoRFZkoqmknuYGWmjshDE]rnmmronmornosppsYAYppnorrplpFApsqmonrprmrsoqstrpmqptnksotlt`DXmmrpoorquoomnn^BLpsopqunTF]rroq_AIbornprljomosnklqbDPnjmtvrqrnYF\oqmporlrnnoltsmomolqqnopqoom[GSsrtqlqlsqmrnorqECdswokmnWA_krprt\AAirplqirooqklnmm^A\rsqprqlpkZBSulmpomlqmqqspqonqrxtrmrnXZXWYEVssnmnpnpqpgnrktX@Spolprq\CXkpmmmrWAHnomnrtjsqqmpmoXDYsmmkponpxiFHrqosrnqnrlvmsprqttnoqptWGFEBBEYwsklmpolppnpkpjk>@jklmtjYAVnltswpnPBZokjrlpokqrrvnW?TvspmspprotJ?dkmlhqruswkmlopmnlunvtreFATWWIYqppoomoolrnmnqosNF[nspjoXAWupqoppYEMlkqnnnmmnqloiq[AZnqypokjqomUD\rjpkjqonqisqpvtrmsupkrnPA_o_D]rmnkmmknnnpqoomldEJqrppqVC\mlqvoZ@EcoqkoksroqprqnrUC\ssnlsouprpbCQqurponmupqpmnluulpopsnp^HNpY?\kquqvkpokpsmmnqtpQDatupq_?Zmlmqc@Ecnmqntuqrtkopopt^F\quoirssosqqBBonqronpuunlspqmrtpktqpnoD@hY<[npkmtrnosnspjtonn^HMospo[H\ssthEEUpsqqjpoopnqqqpnpSA[potmrmsnoqlUAcuqnononsqspkrwmqslovpppYCSXH[lupqipqqnnqqsprkqqBFksmo^DXWXZLFWuprssovqqinmiWlllXFTskvwnrptlXnbBSsrnpopuorqpqrqpusqnnqrueC?bCWprmqlpvonmsmoomppsX=WqntWCHEEACLrqpornqvqprooWBOmqZDWkspopntqQCZgBGvswqqnrlpotskrotpsppruksSBYC]joqqstvjtrynnsrnpqWB_rpqnW]ZWY^nnpmprrnmpnqrriJDVo\EVioqtmrxUCB[pFEfomplpolppjsvlrmnnrqpnnmiCIC[tnmqkllpropnsrpqtr]A`qnsgsqopmsomumpjlooosonuldADZXJYqhquqtXDD?ZqTA[smmqponpnpnnqrrrlvqpoptsNBDYnqmovrmrmoqmvlqrlo]GWrrpsnnmrqqmvokpnlqtvrsprnlaBEWBYqsuppfADSHVmbDUrpsqqrotopqqnorioouorppr`EF\lrwtoovmonpprsjqpqWDXnopopwlstkmjqslnopnrqtrkrmp]<DFWlnwqjDB[ZA[plG=jqrkproppqvpppupjpltpuqnoD=ZoopprqnqmWUXX^\[XW\G\vppomnqpqsnrqjqommornquposnlVADZstmnHCZ[]?\][EBdoopropjsnnmlrqqllklusrqoWEVmonmppmn\CDEABDFHBBBYqqmtqitoqpqnpnpporpmromnntstjOF[oqwWDBAA@>E?HBBWsmnonnqtoumrnqosoqknokqpnYprqvqsrrnh\^[\VW^ZYVXioksoroqsoktlnvrmrmnoojppnqsprnWmppppZZXW[YYV[[UmsmnptqooqpsouoltruoksrtmqmppostsprwpkinnqnsntmqpqlqqpojsqtqgosuopnplsmsponunoqkurpnnporlsjrsjsrpnpopoollqompqrormmrsmqrpnqprlqsurnptpttqmpuslqsplptpunupqkqnsnroqsoopmjqstwopkosrnppopkmuqpulnostnlkoqrourrnsponurqkrstmrpoovqusmmqoqqnqnorwrolomlrqnrjrorlmtnlpplmjqsnqltopopnopqnpppopoqkmsnqtqoprsjrnsmspoulputstpjosoorqsnrqnonnlrmnqrnknsttjsoplkonqrskosljqvpqpnroonspoprqnqnmsqqrpilvjppnpptjnlnlolpoqlnusomprlonlnuttntltronqvrotvsluqooqonmrqijommqrnltsmssonosmrropuotvqsrplkipmpnlsroojnponqqpvoprroousipqrrmrqnopomppnplolqnntomonsoniqspjrvnnmnqjqspprjrpqotnkrjltlmjmnnorotoppqvqlswmujormolkttprtsssmruposmnprrsoronkspuprqqonnkvnutpprlnmntomrqnsmrshusnmnsqqlsmoqxtllovpmppnslsqpnklmspqpnmprtkoqrnoroqmovtqopqqqqqqktkiosnqponlpsollnoipnrnnmrrplnljvqqmpojqmslsmpqrvrsjprlmssrpmtmnsptrkqP5 96 64 255
rnpnknpnqmqqsuprnqqrsloqmoojortsjpnpropjvkmqonmoqnooropumpoovrtmrojmlupmqrmrkoqnrnrksqtpiqnmtlruqrmplrntsnpmnnopropsriqqmnmmqqrpioqqupklpoirmvunuqnuokknrlpmqpompnoomomolnqnqqqjnuinmoqtoqnsonrrlqsrooqpmnjrqlpnkoxooqqrtsrsoptonponmnroppoprmqhsrtgnspntuknsvsnlsnmnpthqpqpkqompnqunmmiotxnstopqstvmrrwqrrsosmnnsrptjqntupqpptlssrqpsrjqqtomuqrtnqptnqsoqrssjpqqnrnnsonsrtptmqjkrnoqppxsoojtmlmlmhmoppkqpomqjrumkmnlpopmnwmptqrxnpnnovrusosptlisnttnsknorrrkrpppvpovoppqqvorvsrqqpsnvmrsorrulwvntpuoqlooplxostoqpjtrmgmkossvnmmrkoqooqtgqpsoqruspropopoqorrvssquqoournlinmnqpprquproskoomjtssknnrmqqqoirrsjmnmmkslpppqnpspmovsmrnlnrtovqspoqqqmqotqmlnttsqluqpjpqqoouomppngqoopowqoqousosmmnpqqqpmnsumkW]ZZZX][TZXmroipTjjnrtoottloqnqjVYZX_UmrtqZjlhkwnxmnropmqp\nsqpmVmqmrwmurlppnqoqnrnqooqsmppqnnlYBFEBGG?DEAAZqnoZCXokkkxouptspmvVACG?@AWuvUEWoooomppjltnkiPEWwrpWHMopmkrnpnomjkqsosmnskpwroprpoqhIDTZVX[_[YF_pms[EVljpnqlmqqpolliW_UUWA^nUDAfmoopprqkksolZFCgnprkNATppnumppllnqmtqppmppomqslosnswfB@ZnrpptV@TnmqZEXsoopjppqkmkspyssjoYFW[DGAsopnqxsrqqpqY@CSrroongHDYrrnttpplmmtwssqqmsstplprptomoc=DbpsonYBVnqp]DYqwpplmotlmmnpoqknlWFW@=DRrtpotrorqpra@DB]nlomqpbEGcrtqqltpupqpqqlkqstrqnorrpnson]>ClrrlY?amnp\?YuspwnnnxqmhshinmrqWAFAO?[tlrppmtnonhCEILsrqqptutXCCeqnronqpotltonrqspqlooourlquoqS@IgkmV@\nstWAZqukoprspmrsqnnrqnqZACUIBpntwopkprljKKRCUqssuprpqqRIJqurnqtpplsrmtmmnupppsoojnqvvslVBZnr[CZpprZEOjklrputoollporsmwl\BOfEJpsosmtnpppPBP??holmpnpioqmKCMnouoolrsmnlqustpqpstpmlonqrpnDAemoY?WroqXF?Zjsjpsoskqqlrmottn[GZ\?WptqtsomnnVAH\GOrqnptqqrklonE?Vuurmqpqnrkmsropprplnonrlokn[ALojo\>]omsZLJ?btnqsomitnvrtqoroaGRO?bpjotrnsp]GEcI?gqorwompqnpnniEH]qoolqvonppqqoxmmrorqlprsojNChmtsR;YnruVDW@A_rkolsqnqpokpqnl]B[HEkvposnjogBD_\@TspqnooposolpuufE?avrunsqtrmsmpoputoomovoojdEJompoa>`rpoVGW_FGdnqrrppornwsnnp[EXJLwpmorpofBAYrSG\nosspmtqsplunnq\DGirskorhisoolkolnqmpqpprrQE^nroqZFWppnTARpSDKjorpqlsqroosryZHSGYqppslyfL@TohDCUR^_onqqkZktsslppTAJmpurqrsmojlutnprmrskumiDAirmpnZCZqsqXEG`mR@Lioosowllqmlnl`GIActpqptnV?LujZDC=EGFYuqkVANnprnqsa?H_onmjssrpopnppstpqkqulaATnloiqRC[smsTBDIK_JBPuojqspqnsrno\HCKvsnsurmi\isml]YVWDHnsjupL@SorqaNBCUjqqqmpsnmnupmpqmkrtnnoNJiqsuqnYDVqnp]BXEHDSE@Zomjsrngjtlt[F=Xqploqnqproqqosq[EDeptmsqeFB]oOFCKfmqpltkontkssmmsorlrkrpf?Jqnslmu]B[ssq^>Zo^GFEAEepsrtsupsqq[DE^snppptlnsrnltm^EBgrosqnsnhFBDFA\lpptoptntolrrnuunnponrpqODZmoosqmVGZslp[GXpolRDCGDelqjmqujnpYHEjtsrmrvpslnorufHEYrpqnrsqo]IFDRnrmorqnngnjssoonqrrvsrspomAAmrmqwqtVBXsqt\EVovlobIACHlntimooomVGJnhnrqpmtunruqpC=UsorrsprmRBCQEJetsnumonnjomlrpqhmooopktqTCVqrprqkl[FUpsoVA[suoqsq_CCQtmsspnsqZF]qkrrtmlspqummYFMpponnitqZ@FEB?AXorpplmmqqmtrxnqonoqojpruoYkpropkoxpWirlrmYktmmumnreVlrntnnkppkXlpmtnqmpnrtlpqhWhkrnlsmnqqSV[UXTkqnokjlroksqnprqprkopisrrpnnslqppomssokppouqtnspmvukrssqlnitpqjmmpnoqpqrtqrmoqqsnqrnwpmoumrnrtnsouprmpvssgpoksqmjrirmrpnpsnmwpwkmsossqnqqkrrolpppsprrswrvpqmvtpolmjlkmslqsuknomyqoonoprooonursqrrsnsmprrkvrmjlslrlonpnpsqqsqorwtkploqolmnqkmnmsronupssprulnrnkrsqnuoqhmqqttsppmuqsslqinsixqpuuptkqoqknoplnpoprmkowprppmplqpsuttnvooqqspqrnutnqjrrtoknmjuslpstrknppgurposronmvmlltlmpiltmolroqmqpxsnkkossoplkqsrspnsquomsruqookorrmmksoqrrrntntpmquormogonrsqprssstmsrqmouuktiqspjsoqqlkqqpstpsotpntqqvrmqrpqolusqojrnqqtjpsstqsklullrjrnqnrpnpsvqjipnsnojlsupqolqtmpsoqqqlntprqqntirmmrrpnlmqyrmtpsuswomolrrtnroinrnkosolsnppkrrlrpmrnntoqnppqjpmmprknmqotutsqqpporohlmrlkupmqopqotkknlirtqoswoprorrqrmosnqrvronrsqoppqqnlnlnrn]mnpvomrkpmmpopp\X[V\]mrkrk\npmmZltrrrokpspklrrrrpqpmTkxmuppolrjXgnosknrlptjqolosnkoqpqqosmsqqsV@WrkvslrnusosslX?AAFDB]pprY?ZmsZARmmolpnoposnqomqoup\C[nplmlqntY@TqnnppsqortpmootksosrooqrmqvprW?Znpspntjuvioqsf@HZY`[nqqn\A^kulKDXrrtqnrlvpnlljnntqYG[mnporpooeAGqrnmsmrnmntivqqrpnrltnrnhxqolWE]nsqpjrokrpnnqoMC^onqxqmn^A^onrcC@[kqmnquunojqjpoypYEZropnqklpoACmopntuqqpqoosormupnmqsklpoqpq[EUmnstokqnqprqrtbHKnnmluso_@Xqqrs`HC_qnrtqrpotplsrnoVDVqsplqnmopTG_pqrotqvxmokvsoqoqnvrrosrosoq]B[stnouumuporvrxpEBfrmorjo^FXhqrtmXB@gsqqqppttprlqkr]EYrpqpvqmmmZ@YqpmvliprlqltrprpmmmjoqpiW^XUZDWrsnkkmptlnhuoop[CQssrvomXDZkmtrusT@GmiusokpoqsoummUBZntkloqquqkEIronqsupjpnllopmntronuqo^BH@EDAVlprqprkmlonorpnnBEerlqptXD^qpqrqorP=]voknppnmmskumVBZpsmmtnqmsoOFiqvrppomrrossknosqkqsowj?ETXYB^poqoosorunopiuruR?]rroqm\EWrmslpmZAKmqqrntnrorqpusW>ZoqqlnovuqqUEXmmnuqoqmprqmoproqorsrpuQA\pYE`tmrotslomrosmnpke>Nwrppp[AXpqkrs]DCgupmqrnrnqqmomkY@amoloornnnmfCKnnqtmpornsrqnnpoqsolorq`@So[ESqmusmourrqrrmqqopLCgkgon\J]moogdBDbksoppnssmnrlrlqZ?Xqouuooplrrq?EnpmqtsqpqtqppslnokpkkrqqL@fUAZrkpqqrortslomoskneCKrktu[B^nmsdBA[trnmuusvtpmrsvqu]AZpklpkpnpprlQ=bnqnqmmtpoqmpqrkwhumlmrq\HR\>YmnmqploponmprwpsrqFDdmst\@ZXUULETssotqopromrmkVojkZBZosqmnoqkjUl\COmprnuvsoonqpljpurmtmrmpkFIWIZkjljsqonqlpsrlsrhrX>[umpSC@BA?BHgqpqqpmrnqhro]DMnsZ>VnorownnsNIZeAMupptqnprormsnnolqqsqnmlnSE_B^sqnmijmppminqlqmnpZC_opqjZ^X\XVmioolqoooqminojM>VrXEVnrpotupVC>YsAClrmorqrqlnqqpmqpoqlspqnraFIIXrmnmrpqjlrrnppoproZBUktqosurhlmotulrprpottnqkndKBX^BYmpquro]HABZrRA^rpmrrqormqjukulmoommlrwlMCC^nqrmnrpsnqnrroptvo\@Zskoqjnqsptortutoovrunoqtwx`GB[C_lmqwqfFF_AWpbFRrotpnnorpmpqnlsrummptotmYH@VulwossqoltppmstmqoWD[sopnrstpqoorrsotomnqnomrmmhZFBIZopsugEEZUA_ql@DqtovpppnnnrtsnoqqotqmspmuC>]oprotpsskW\XYUXW_\_<YtopnpqjttqoqomisuynssltqooovQA@\svslJ@TW[F[ZYLA_svqpposrputtqrmrpxpphrmpXE\ossoptnnXA?A?BA?FD@CXrnttpnnpkqmosnosnnrrooptuovqpOB[ptr\DBA@D?CCBEDXlprmqnvmsoqtllpqtqnoooqtr[jonqprsoslSYWZWUYUX[Xnrqmqqkpoqtmmtomvosrrlppopsppmc^jltmpYY\W\Z^Z[XUiqqunmojmtjpnrpsospmrrnnsjkmnqpvtsnolpprllrrkqskosmsoqpjgntnsrolnplipnqlpsrnounvooqiqrmrnrpmpmsupjskmqqmolnpjorsqlqnomooqoissjstpokpuslmukvnsrpoookmoowoqilnnmonsmslsrqpwnnrtjrtvsnoowrsspvnpmppmmtvktpqvlpqornrhrtqnomqojqkpproltmnropnkronqjqmpoolnlnlosinllqoqonjqmqskqoqpmmsrpkspnqpskpjppsopproolmrropqrlopokoqrkoqsqqvrnlsorwqlmuorpmqrkqsonqopomtnsqmloqttillupnpjpppspnrponpowsnqqonppqvlslortgrmskqnnvqoophoqimppppqqrsuoqpwmprrpxqqpinrpnunpqnpnmtsvoqtopkqtsqroonpsrqqqrrrvirtulorurootqlpsjlstnstupnliljomuouknmmnnoopxqkhmnprqnorrnqqpnoslnprtppolpnmplowqrronmpqpqsqqnuknnvnvrtoqqqotkorkoponknqsmqkmrpomrskqmtonnptrsslmqmnkppllpnsriskupnopjqqqrknqttpnumpsrjltmursrspqsllnnqpqqlmqpnrmnsrirnomjpopqplppplknmkqrnssupupolosqpmksoqkprpnqroptluorprlrqmqsorlpqjsqksnnljslqqopnnppsmpmptuswoknpP5 96 64 255
mqqopnpvkgonrwsmoogroqpksoppnssmnrlrlqplnqouuooplrrtlrqpmqtsqpqtqppslnokpkkrqqsmqlnqrkpqqrortslomosknxplrkturounmsmmnptrnmuusvtpmrsvqutnqpklpkpnpprlsjpnqnqmmtpoqmpqrkwhumlmrqrupskpmnmqploponmprwpsrrrqmmstqmpolksrossotqopromrmomsjkqoqosqmnoqknlpqpjmprnuvsoonqpljpurmtmrmpqsvnvqkjljsqonqlpsrlsrhrqkrumpjpmonloigqpqqpmrnqhrotqnnsqkmnorownnsovqonrupptqnprormsnnolqqsqnmlnqruotsqnmijmppminqlqmnpppuopqnqtosnmqioolqoooqminontkqrormnrpotupqpkosiprrmorqrqlnqqpmqpoqlspqnrlspvnrmnmrpqjlrrnppopropokktqosurhlmotulrprpottnqknmvomtoompqurorulopronrrpmrrqormqjukulmoommlrwlopptnqrmnrpsnqnrroptvosmqskoqjnqsptortutoovrunoqtwxntoqpulmqwqtssvnnpssorotpnnorpmpqnlsrummptotmlummulwossqoltppmstmqommZ]XYX[]]Y[Xkrrsk]kmnqnomrmmhosmrZYY\_YlrogWqqqmpqtovpppnnj[psnomZktqmspmvokroprotpssonropkomvsuRBGBCACD=GGDXqomRF^ynssltqooovlnVDFIFCDVonPFZqppnksvqpposrOH]tqrVEOxpphrmpqrsossoptnnonlnlonlsqmlHES]^YXWYUDXosnZFYnrrooptuovqppk[Z][]DZnRD?dporqolprmqnvRFBhtlllJGVnoooqtvrnonqprsospjonqmloloqoiGDXqqkpoZGVmtoVIXsrrlppopsppmgunltm]CX^AEEtqrnlmqqunmoU@GIpnrpsfHCXrrnnsjkmnqpvtsnolpprllrrkqskoe@FaqpjgXGXsroVAZlipnqlpsrnounvooqi[EWEAESmpmsupjskmqc@B?_pjorsq^DAamooqoissjstpokpuslmukvnsrpoooV@DfwoqS?XnmoXFWslsrqpwnnrtjrtvsnoYJGFVCbnpmppmmtvkkEDIEpqornrhr_DCfmqojqkpproltmnropnkronqjqmpooQAEjlo]<XllqXDXnjqmqskqoqpmmsrpksZADUK>jjppsopprokE@TEYpqrlopokoVEDkqsqqvrnlsorwqlmuorpmqrkqsonqoOBVtn]DWloq]GHllupnpjpppspnrponpXJRdDLonppqvlsloQGFE@mkqnnvqoophNDHmppppqqrsuoqpwmprrpxqqpinrpntBChnpW@]svoZGBUkqtsqroonpsrqqqrr[IR]GZlorurootqQCLT?UtnstupnliljkFHTuknmmnnoopxqkhmnprqnorrnqqp[BRlnp]G[polYABCWowqrronmpqpqsqqn`>YLI`vrtoqqqo_>DiDBeonknqsmqkmrpfBE^kqmtonnptrsslmqmnkppllpnsrGF\upnXCSqqq\>XDGfpnumpsrjltmursr\CZF?innqpqql_DC`c@LsrirnomjpopqplbCC^knmkqrnssupupolosqpmksoq`CKpnqrZC_luo[C[WEFdqsorlpqjsqksnnW=^?OqopnnppjBCXpSH`woknptrqqrtmihs]BEfnnnlsosqoqpvusoovqspnqoRB[onmo]>[nrn\CYjS@Enopslrutqsqtrp]=UDYknmuorkIEVqg?BU_YZpsoniTmmopnmoVDJkpstpptnjjnqvsynroojqoj<Bijvnu_B_koqXLD[pKCOkwmhvmrpmqtpw\BIGimptqxmZAQoqV@E=CCIXqoqY;Nrnmoop^EHZopoqxolqrnmpplrtsnpoj\APjplotW@Zpmr]CFCM]GBWtlpurpqttsrnW?CKtsumstpkUpqnnXWXUCGkukooJDTupk^NA@UnonrqloroupplonnlomirvHBcmpnlw[@]niiZB[LE>SDD[psvnpsmnnqp\GERtqpsisrpolxtmmv[DFluturoiIB^mUCCHaruosssvmsnprmlorqnwnrtdDRqjspluYE^tsp\DVq_ADFEC`onpusqnlopS>A[jtwqltnopmppop`CB_pqqmsnwe>EBGC]mkplqtnonrvsmrtsrwnorsrpTA[rtnppqS=TulnZ?XwomQAC@CfjkjmrsqunV>AjhtmxqplsrmroslJDZtrjriqsncNADTnmmouosnrrioqrrnpvrprsmnpjEAqulnmsvZGXqok\DXsnmq_UEBJjmrqlmsys^CGltnoqnlpoqvqrnICWmosxmpolOB@IHKntrpomoosxpknuosspontpumoXBYoltplooXF[rvo[FZtplqpq^HC^nprqrqpqVLYoltploprkknolYEOsnqntlqp]DCAADA]psmlqrtmpjtrrsnnqsrjvnori[lrqnuonqkPnroup]fsponqqolWnrruoqrrqkTimttnsrqoqprktpWmirronxmsnU`]Z\^ilonnsjpprslqmurroqromqonmpojlpqrppqmrlnursqtropnxhmoronrptqnoslqspnrqpluqswppsqmqqvnlnqnnkorsqysqsqoqpqmpsqtqonptvqowrnrplqmnpprtppoqnpokqphsrolmqxlomllolrrjqpwnnmqlunmnqrppqqpwkkopomonlprrrssswrnlpksnrqtryprlmppqppooopnrpmpnjsstwllnnrnlponpuootrnkrrnnumprqlllpqnmlppooqlmnktspqmomkqnolnowomorjmrsroqotmpryslnkqntkomrspnprppsmrnsnlqoupolpoqvxnnkoqrpsonlnnroprpqrrnpvsnsltwonumrvrsosrpulqskrmmwkqqxnqmlowttwmmrpqmmqssonlrqptoopqmkuqnppnqnkuumqtqqsqnrtlsnktltoppqpskuompmqmqspumppnqnptprtsotsssqsuqusklrpoqjoqoopvmsrssorqvnqlpnrostplqnqnospototrlqnmprsriuppoooooqwsohsoktkkopoqopqwmsqmrrnlsromtqqrvsnqpqsprmomqsoropoqlkruprtsjvgnpnnjlpsloqmrtkokqpttnnlnnulnolsnloqlmprnqurqtspwsoqqospnkpmtrqponnrjllproon\lrlonrsqqtqrqpp]XY_U[knpqkWjpod`npsqmontmrnqsmonpusnZonmqmtprqlZjosjuknmtolnopnrsrootpjqkspqnm^I_nmqqmtmsnomoqWH??@?@TxpoYE`pr[BNxrrtnoyliqommrupptVEUlppvrnmwYBZkukqsplklsqusplrsnplmmpopqproXCalunrpqqqxnqooi>?YVZ\nqnm\H]tqlI?XlrosorojmqrsosmrkWHZrtnmnpkodEMqtoproooosrvvrvmmnsopmjhonqswZ;[tjlomrkpvlqsqqKD`nomrpqn\AVlpucEFXnqtnmmmrnnpooqtp]CYpnqorlmrm?@msmmqoinqqomrqqokoqqroqpiskqp]?UrovomqtqtmnopoaCSqwloorkYD[mostdA@_lkmqkqrtpqupnlvWB\lppopsnrtVC_qlrpqnopoqmnpqnrnmqslopjsnlm[>_oqnqvptrtqrqrqpFFdrqqqru]AYjmqroXIHhrnrssritpqvopuZBZuunippossZ@QpnksswqqqtrsxpsqkpumnpnkW\VXX=YqrmmotllotqnlopW?RmmpoqqYDXqultmrTAGpqoqolrsnprrotTBXpnrprqprrj<NqunrtqmsnsntqntpxrpsnqtZB>E@@G[rmposogqotqorqpkCAkjoropZATvqoortpSA\uloppojqrrqosXD[krnrpusurqNBbptskqlrslktmspplkrqoioeC@_ZXDVpqonkosnulorpjsmUFZpusqwZAYlnptluZEJkupnopmmsqosmoXBUjrsnnkoqonVC\nkomqqruluosloqlnqsuqvrMAbr]DYupssnptsnpronromgEIqtlopVCWtuprmYDBejvkoorrrnooprjTAXnqngqkrmrvb=Otmrrtmtknklorrknuolnnore@OnWAXtpoqmkmrrrnwsmuoqOFcsrkpYA^nknubEAcnpqlqunsmwqrrtsZCZoqoqmrmrlplCBktjrolqpptqlpulnupllqpquFAe[=XloottotqnpstturniUHMonpoXDUptviEH\rqjqsoqopoponkmr[FWnsktshjnptmPE`olnsnojnpkvpprvknmntqnoVBJ[F\nrqltsmonlnqmlplvkCEflqq]B[]VXK@Vpqjlnmqmrpjmk[kqp[AWospormmphWj_AWoorumsnkynkpptqmqrqrmtngACSAYqptmtrnuppooqnrqrrVG^rqmZ@AEDBAVopmmspppmpqspXCSosSA[sopqqvklM?V_BKmllgmtoqmqsonltqpinspkqrQ=^BYrmpsmnlruntonomompZIXtjul[UTZ_ZnrnssnspsmrrlnoKETs[AVpvmrttuTEA`nGEonpurinnrtlmquqmxqlopqqmgAK@^tqnpsmllpsmqqonsllYEYmolosrmsqsqrpqqorspppnkqwgDD]\GUnnsqiq[EFCYlWHYtupsnolnqposrtpnrqrpnumsJFBXqnqummqsksnnlmqoouW@\uorumrotopyvsuoiljtpolkpkn_EGV@\poqmucBD^C]o]JUrmrnqujlnlmmpgkqpqlvqrsp_BB\mmlqotmpomnslnqvuvXF\jnnoottrsqymwpmorqqsqshkqlo\FGDYqunrjCA^ZBYpj@DtvqqrustnnnsnwinmrqqlmrruEJ\mrplmnmviV\VWUUX[\_DZqqpllqpllpqponpunqrlqqtlpplrY@EVqupkK@PZ[FWWXODcpnposskmruqyrrsmpqnmmpoqZ@XovnmqmmoVHEAAH>DHCB?PksmqpounmonrpjnolrnnorsnooprtOD]tmoYEEBADE>@@A?WmqrpsmtqtqunonnsmornrlpopXlmlopssprfX_XYWZZV\YYpoqsoosmonktpsrnpptqntqoproovsr[nqqph\TXYaW[VXZ\moktomrqrmutqnnpokrtrkuoosrnmqpskhnkvqkonpnuoomnkqpsmruujnyqppprqotsqshmsospoosopthorrqlolnplrupnqmnptnnqphqmpqmrqsoosolyqmrpspmtrqprpnqsswounsnksxprskrvwgnsklskkpopspntkjkspxnpjlurmrkpupltlqnmqmrrnmolqkpmvropplqlpppopqlrpsnqmorvoonomvmosknrkmrqntsqnpmsqostlnokorsnowpnouooqtrsjqppoonropspnnmtvnrppmprsqsoptqsujtrmrsoknqopnposmpoqpmmphmqqrnolmpqqpstquoorpjpkppruuormrnrrlmponpimsprlnoonsmsuqqvrorqqtouuqjpoporoivqrsnqonpvoqstmookonmoumopyrtnhpspsoqkmwnnqplpoqpopmlumnwsnnonntrprotssnpjvjjsnqurntttsolvmsrtpmlrrmqukqjuwlrknmqnvmkqrngnrplqtqtoowommunmopqqltrqowmoosokpntolvnnslqqsrqmprjusjosorpsonnoqkstuqmlsrrlrpqlooolppnumqlpspnnpsonpnnorrporttpmrnousprknqmuorlpmusstsrrrorsqkpssuluprnrsnssmrnuurqqqnoqnnmqmkrorurtnompoqnhpmpupnmklmkorqmqqrrilnstntnpstktjoptmlrtmttkpqrsrnnpmropopmP5 96 64 255
juprkkquqrrnssnspsmrrlnsrrosrnmpvmrttuornvnorunpurinnrtlmquqmxqlopqqmrnrmttqnpsmllpsmqqonslloromolosrmsqsqrpqqorspppnkqwpoqrrtknnsqiqprqpoltumtupsnolnqposrtpnrqrpnumslsonqnqummqsksnnlmqoounmsuorumrotopyvsuoiljtpolkpknmrtlmrpoqmuqoquptonwrrmrnqujlnlmmpgkqpqlvqrsproosmmlqotmpomnslnqvuvnsrjnnoottrsqymwpmorqqsqshkqloqsrqpqunrsnnspoopomptvqqrustnnnsnwinmrqqlmrrvqwqmrplmnmvmmrmnklnrsuqpqqpllqpllpqponpunqrlqqtlpplrtmrkqupormkqqsmnosqopnposskmruqyrrsmpqnmmpoqsmoovnmqmmomurnnukqupolgksmqpounmonrpjnolrnnorsnooprtpqttmoprronqrkmmnlnmqrpsmtqtqunonnsmornrlpotopmlopssprjouopmqpmsoptoqsoosmkWU]Y][XYY^Zjtqol[kovsvrrqqplsjol`XZVYYoqog]kmrqrmutqnnpokn]nkuok\nnmqpskhnkvqkonpnuoomnkqpsmruuSALDCCCEDBGFZshm\B\poosopthorrqlX?AC?EHYnqLAYtnnqphqmpqmrqRBXsolbDLrpspmtrqprpnqsswounsnksxprskrrP:S\UU]TTZB[spn_>Ukspxnpjlurmrkl^ZU]VDYmV@EfnmolqkpmvropU?DcpppkIDQrpsnqmorvoonomvmosknrkmrqntsqeE@^qostlWBTorsWB`pnouooqtrsjqppoonrXC\[AAAtvnrppmprsqsZCGPsujtrdGFZknqopnposmpoqpmmphmqqrnolmpqqbFGcuoorZ=Zkpp\H_ormrnrrlmponpimsprVAYBAFPsuqqvrorqqtaHHD[poporo[IDdsnqonpvoqstmookonmoumopyrtnhp^CHfqkmaAXqplZB[popmlumnwsnnonntrp\BIFVA\jvjjsnqurnkIGFHlvmsrtpmWEGdqukqjuwlrknmqnvmkqrngnrplqtqtTBPkmm_AWopqZ?]rqowmoosokpntolvnn]?DVKEkmprjusjoskKCUBXnoqkstuqmQFKnlrpqlooolppnumqlpspnnpsonpnnoQEYor^GZmrnXHRprknqmuorlpmusstsr[ENhFLkpssuluprnQFMFFgrnuurqqqnoPAMmqmkrorurtnompoqnhpmpupnmklmjCEhmqZE[iln\GAYnpstktjoptmlrtmttTCZ]FWnnpmropopRDJX@MnpqlrtppomloNDPtpttnnprpmoprvpolnnoqrmoknoZ=Oppo]?`prp[AGEYvploylnorstlkmto[E[NBanrkvnnsm]F?hIBektsonppooutsbDD[prpsrqopqonsumqoqvuotonornPA`nkqWCWstp]AYEAcpnqquotonnrrptuXEXBFgnompprnbA?d^BRouoptsqyknmmopcFE_rqsqqnrrmnrrmsrnotomqprqdBIlnnr]GZvsoYCY[HHdnptojklsomlmqn\>Z@QoovlqvmgEE[rPC]rnpttmoprqpqqsn]BEemnqurnoomppornnqjrujtulQB\sqmsU@Vnnm[FWoQHFropnqqtmopnlprU@T?ZpqsmqpnICSvlG@W^[Ziopmm]lounnqrXBJpnrlrjqptjoooppkpssqnkf?FirmprYARuvrUEBYjMCOnqplmlrmurpurVEIBiqlotmn[;NpnX@DHLG?XrqvYBLsmpsst\F@Ymqssosoourkqrpppstopu[>YvnpnjYAZmrmYCBDJdJ?QoskppntnkpppWAAHnmsuknqoZmplh_YWRFLiomqoOEQqqsaMDFOnjvqotnspmqnltmsovsqqpMBapoqmpU?[ppsXHRNAERB?XsirsqohmpsnZ?BRrsurolpnostsvopYAAfnmkpndFFVmRBDObprtslqmnqnsjsqnpsqqmhk\AQqqripqY<Vjlq\DYq[HDFBAgmlllsomopw[EHcnrrupjiinqqqlpb@A`oquluqo`>ICFE`hoqoootsqnlooosornpopvloOA_onnnoo_CUqpoS<`jukVAFBGfoosrppqspYDEfptppopnpnrpppgH@]tnqoqpno]LE@Ynmqnpnpsnktnnsmkoqnpqxrloe@Bmsunrrs^D\mnmZB\miwmdNDBMkpnlklprp]AMqtpmuptppjoprmL?QmnpmtnnrSDBQFLnolumomnqkujspsuoutktoson\@\svijpokVAUuus[?Vtqptrs\D?[plqmqppnTEXprlrqqrropnqrXBPrprppoklZEA@EEE[lpnupqrnnqstrluoqlponqnuj\hmturluro\knprl[rqoironol[mkmoqnmvriWnrtsqvpsqmupoui_roltpoopqsZX^VYZnouktmstntqnpsovnqopqlnpvmsposmpmvtnqpsppqnoosrmqspktmrsrppujwonmonnpsnmmmnponmoronrmotrilrostqotjmnooqpsqtrrrmnyortnlnpjssulrspplrqprwrpqmqxqwotqqlivprrisqmnmmtlooqoslprlprsnnkqqpsqpsnpsyrrirusqvoprrqqnnrljnmpmpjoqnoopsjssrounuqltoinrprnqpnnojssntrmlqnsosisrnoktospsrpsmonmrunomirrspmmnnrimnjqlrlosovoomnpqjrtrpnpmpmpqxprmttrppwolnormnmuqnoprjrqnpopopnpmmmrooomlnmiqplurrxnopqtqotpootnpossrppprnnstlonporrtomqvmrmqmrqqsqnhlrpmqmksomkopomprmoosorrsjlqrqqoprpmtmplnnosqpomklrtlolqklqssoppkqjqnlutssquhppnmtsrttqkourhnionrpmntqqppmrmotqplknrnkpustrpmltrutqlrrmosppoqopkmqnorrlpqnrsrkntoolqqnmvuonvssvpsklnqqosromtmspprmopnpnkqqjppopnmmslplotqproqrsoomlpnstqnqtrnqrtrmmrtxmrpopnqmlnllnrooltnlqrnpmlxwsnqnml[mpnjpsmijppqpmkZ[]TYWkplwnWqormXnsjpjtmssspunnpsrnonZkmrtmlsrqjXlwjmnnrnrsprpilrjosnmrroqmpmnm]?[npvopnujnuqqqVFHF@DDVtosWAXsqWGMmkntstksornonvsmssXEWqqntooxlVHWypkttursmqutpmrlnrqmkuqumtvgp[BZptmjngmojnpqo`@I\[\WpvppXCYprmJAUqsmoolrpwmmnnppqs[G_lrsqsnkyc@MiqrrprpnpqqwloustnspntnqmjnquUGXqssmnstoqmnmstIC[polnoupZAXqnohGG[qopqrqpppjmokrpvV@UpxsnroqlrCFkmkjnmlpprornsqlmpqsrqrlnopku[I[poppjlnknptnptd@Qpplpqqm]@\nnwtcCHcmqosrorukpmmtlq]A[otspqlotpTE[ppumpnnruovooprtomnotuqntmlo^CWmkiqqqppruklpsmK?hpuppts]JZnoqoq[DFcqsrswoptokpjmnXB\smxkprpum]AZlqsurnrspwqomonrstpmrmmjZU\[QEYosjqrnpvposoqmpZGQournrlU@^hptqupZDKmqkltpwkmplins[HVkurqqlqohiAEkqqsnqqrosrptirwtsvjpjsU?B?DDDUsqqmmtmnnoqnoqrjF?qpqjpo[ESpkrrqnrM@]htutpornqnqppS@\oxptompqolIEdmmplsnmrrumrljmrnqnqplhAG\Z\DXrpmqpspsmqomstmqXBYqsponXAXuuqonqRBHpksrponqqqsqqnZ?YonqnmqpqpmUAZtpomroknsnqqjumosqpslruJ@XuXEXoqsvqntlslnoorooeGFrrpnoZEXonlkqTBCdoojmlmtousuomqY@^mpsqprrloncBImqkolqmjqsnstnpkqutosso_DSmX>RuqnpqmosongortluoQEctrom[FYrprq`E=[qrspsnqortroonk^C[pwpsrmnqlqh@BimmstnopoooontppononotnnJEcXFYoqpkrolmmromqopop^ANprssWBZkmmkFDXpsrsmrmroqkimptt]?^rjossrqprpkMB`qsupsjqponktnsmsojoopnpXFSbHZhrxpqtsspntropvmqiEEkqotZEYS\\LHQqlooqtpmpprpu[kqj[CSopnmlnsliZiZFVrruqnoqvqmlnprmqotnqspokBEV<VpmpqrkvrpoulmmqsqqXAYnmrZB@F?BFPrlsmrsyqmlolo\FQnkVCZpqlmoqtrSGZgGFqpsmmsrusssmlrmonnutwosoSFWD\nnkqsoootupqokoppp[EXnnknUZYXVZnmoqnoopprqotppQ?XmQ>YokptinrVDHXjGAmutluugkonsopkqqqimoqroqgJJA\qiqoujvnurpsrstrqrVAWspqqppuuhoqomqnqppprppopmkFBZ_F[qqmxowZ?H@UvVI[spjnsrntprnrowhsnnqpslspNI@ZrtotomssmnmquqooimWB^rolqoloqnmloqoonrtpmtnlssydAA[EXornqoi??XBXs`EUnnrqoovronuqpoqnxuonnuqk`EH`ppnspmusmmqrkiqtppUFYptmqrprmmnpimlmqkrstqosjssm[@AAYloolhCG^ZC^qoGGukrpoounllilqmmsrtpkroqmpGGZprsotqnupW\WZ\`^YUZDXrrorqjqqpprqpjsrsqqsoqmqsttjTCB^ptolIEZZWKWZWMCjrppsqslrqtolmmqjpkkrspjjVDTpsostptqT@G@@BB<FCBFVoqosslsroolorlpvpupmlqnossturRGYwqoWCEF:D<DFAFD]lqqinnommpqsmrmttppppwuokYknoshpspqn\`Z[YVY]Y\XluukvoprnqutmopmrtknrnmpsrkoqroVojojrWXYWZ\\XZVVksltoprkmlinorsqqnonopprooqtqnorqvtspqpnnprrponpjooorippqtnrrsxpqwqlsolqnrpqoqrmuppqqkpsqqlkpronomnosmntmltoumvmvomrorrpnqlqvsonmspmuprqquqqovooptsroimosqjopqromnrssurmopnppotpisqpglisrmqlsoppuittotlqppqqooqoqprmklmmqpooumpspspsnqokpqmnmqopnjpprtlppkxolpsrrprplmpgrpjumkuspqpooqrpssrnwqmmornnnqmnnormlstwunsvllokiqtoltwqnulqrrkptpkonosnsmqnmqqsumogxnpqtnostqjrnrnqprpkkqrvrmnloomqopmovoqrlllrokplrnqovmssppskqpmpqjnntplotortqrpsinjoorolusspnjqmrlquqsonsnropnlqmonnvrmppumurmsojromnppsssqqpnspoqpiporsqttqprnlomqtoiqtrotkpmqrqqpkuukmorsmlnnmoykqqourllpoqrlloqjpnrnnornllnmprotqoopsktosrktrsmtnsrqprpolrootnyupjlsqxsornnqwmmnnmsnsnqopnlqpnoqmnoqkqkmrrtroloqpijlrnqqlpntoppojlstyrmlmnnkssollprnpsroorrskqpqqmqppnppwrponpnnsnvlnmopttlirsupvqqopmqnopqoqmqsropksptortmsmhtrsppsmqspmrqlomotoqsnrnpkumsqpsqossmkoqmknuptnmjsqorrrnmmronmornosppspnpppnorrplprnusqmonrprmrsoqstrpmqptnksotltP5 96 64 255
rqpqovpllrmuovmpqsqoposjnnqmltorjvrpsntstpqqnprjtpoormxkpluqqrlmpmnnnmpsoomonjtmruroronprmokklprppsrlmnoprjrrpqooqqytrlpolrprrnmlnouopnsoolurnrpmqkspqpnnmqsrrqnmssmuqptlrmsppokqrwsoopqqtrrnhqnqsqlsosoorpnnpmqnpoqpjpppnqonrronrrrkiosmqqrrtqtqqnlsqnplsppslmpjrojysktoqujrinoksmpnnkrklolnnqmmnqpqorrrqmnuopopoulsnuqsnooxrlsmjotonnnlukhintopkjnqtqpxnnjumonplptprrqmnpmmpnpptjrmmlrnpqmqqumsokrslotqqrootqoqornlnqkilooksntnpknqxvpqmppsnsrtsrvruvqmnompkrpprqumnrqqmmspoqnmqojvpsqrtqqqllmomrmtnpupmqpsooooqnloqmntmklnnoopmmsnonqrynsqilornoksshpmxrqrnjqpqotnnjpnkqpxommqonjpnqpmwmpnlrqnorqonmZWX[YWXXY[UlpppjWfmsmsmolmkkonnpUbTT\ZgwsiYloonrlotloknromXnripgXjroopposglunomlqmsnstrusrmpspqW@CJDF<CCEFD[krjY?XlpostppooskvmZFDBB@F[snKB\ostoutsqjtoovOGYkqnZERqnioqporuprnvsnoppqkmjnoroqmskK=W\ZY_[W\E\uqqYFXpqlsoptutqlrom\Y\Y_@_uWF>cjppssqqosqmrUBDjtmqkGGZqtwounrqlpotqmslonpqrovoronqqkGF[usquqXE[jpq[F\rnoqtvlopulkqipuqpY@Z\@DFqsmpmrpqslmo[BDOprovifDC\llstpqlnrqkwrnrmqooukpovsmqro_BEgqqtj_A\ppmZB]jmqqmnmpqquuopkrjp[=\BCFLpqpptopqpmo`CAC`nvrsjvcEFbklqrrmoorpusplromnrqpmmomonmqZHFhpnpWGYopp\B\oqmvptmjpomvrpqhuoZ=@DOH[qnnsorqnptiAD?MrmroqrmtZ@GerkprqtvrmmsppmpntkpootoosjnprUCMmmr[@]qjqVDZurklsnsprtqpqsrrro[CFWCCknnpronqmmnIFO=YpqtrsnosqTGEgrqoqoshppnrtojmqpnmptnrppnosrNFWttZCWwno]EQpuopqnoprotvhsokot\HHc@JnkqnmoknrmO?QA>nloqoprvnquNHRsnlktnrsrhnssnnrospqnpmotmrtrA?eju[CYrppXFEWqnoourspprsnnmpopZDW\>OooqrtorppXFP[FQpqompoqnnsskHGWmltmnlluqpponqrspoolmnonlll]DMnvn[C[snpVCEAYsqklumnmosnrrptq]D`M=atoostvqo]CBhJDhuqnnujoswtoqeGF[uunrsqpnlmmrmqtproopomnnlsLAaiopZC[opq[=Y>DauqmoplqotrumopoUCUBAqpkpnlqmkAB`cENpsrmqhpqrornsoeA?imwpuusnnrutksrqorrxpvtsseAExqls]A]qop_@VZFFjptnlqrmqosquqo\DVAStsntrmqiFC^qQB_rvllrpkopppjtopWD@fqnrjqoprrmrsqntqpnmsmlqMEWsrsoWETist\GXqUBLnrnomyprnosmnoXFQC]qroostnQFUpdDF^YXVhxtumZoirpolr[@HjnousknpqqkppslsqtnrrpkCAkrtmp[C[voq[AEZkMCMqmqqsuprnqqrsVBL@eojortsSCMprXC=I>@DXnmoZANoropum\DB_rtmrojmlupmqrmrkoqnrn\>UqtpiqX@^lruZE@CHdGGXnpmnnopropsrSDDEnmmqqrpeXmqulTVYT<KivunqJAZokk`N?CPmpompnoomomolnqnqqqjnuBAboqtoqXFYnrrVD]NBBTE@Yjrqlpnkoxoo[DEWsrsoptonponmnro[CDgrmqhsiI:YnSAGQ]nsvsnlsnmnpthqpqpkqomp_DSnmmiotbA]top[F^vYGELDEdsosmnnsrptTDAcupqpptlssrqpsr\DDfomuqrtncCGCDH[qrssjpqqnrnnsonsrtptmqjkQA\qppxsoX=]mlmU@QmokS>DCDdqjrumkmnlYBChnwmptqrxnpnnomGH^osptlisnfPAFNiorrrkrpppvpovoppqqvorvsrhDDrnvmrso]E`lwvYG[uoqlaKC?QkstoqpjtrX:IkossvnmmrkoqokJGLqpsoqruoSEBLBIkqorrvssquqoournlinmnqpprZHWroskoomSG\sknWEVqqqoir^H=VnmmkslppYDWpspmovsmrnlnr]BUqspoqqqmZBGD@?A]tsqluqpjpqqoouomppngqoopk`moqousosiVjpqqmYinsumonslZlosrkpoqrkRpknjnrtoottloqjZjmoqoulqrp^[WURTsnxmnropmqtsrsqpqmqqmrwmurlppnqoqnrnqooqsmppqnnlposrottlqrnnqqnoqpookkkxouptspmvmnptlmnnuvvrnoooomppjltnkiqrnwrpnunopmkrnpnomjkqsosmnskpwroprpoqlpqoqloqvrostpmsprkljpnqlmqqpollmnullmnsnpqnrmoopprqkksolusppnprounoppnumppllnqmtqppmppomqslosnswommonrpptmmknmqqrosoopjppqkmkspyssjopsnpqtmsopnqxsrqqpqnmptrroonpsqnrrnttpplmmtwssqqmsstplprptomoqjqppsonoolnqpsqoqwpplmotlmmnpoqknlmsmmjqortpotrorqpromqolnlomqpprtqrtqqltpupqpqqlkqstrqnorrpnsonrknurrlolwmnprlouspwnnnxqmhshinmrqmnqnllotlrppmtnonqnrvssrqqptutmpnnqnronqpotltonrqspqlooourlquoqnmpkkmlmrnstnnqqukoprspmrsqnnrqnqpnppqovntwopkprlnrxppkqssuprpqqmvquurnqtpplsrmtmmnupppsoojnqvvslwoqnrqpppprqrpjklrputoollporsmwlsoppropsosmtnpppqoqllnolmpnpioqmlpnnouooln\inlqustpqpstpmhXXZ[ZXlnnmkYhnrkZkslujsjpsoskqqlrmotpWntqqlrptqp\kmnnqnortmrqnptqqrklorllquurmqYDWrkmsropprplnoWE?B>AAWmojXDTroVFPyulwtnqsomitnvrtqo[B_tgqlppjo]EWsprtplplrqorwompqnpnnrpurqool\IZnppqqoxmmrorqcCF\XTYlwmt^<SpnnN?VmmnmrkolsqnqpokpqX?^orurnvpogAFouoqmkmvspqnooposolpuutrlovruWFZtrmsmpoputoomoUB\jorqompXITurpfBGYtsrmnqrrppornwsnWCYrmwnwpmorDBjmnnrttonosspmtqsplunnqqqrrrsUB\hisoolkolnqmpqaCPrortnro[D]nppn]A<bnqrnorpqlsqroos[LZuntnqppsl\=bmooqqolitvsnqqoqotsslpponqqp_E[rsmojlutnprmrskN@dqnormpXCZpqsqo]EIdsmmioosowllqmlX?`tnnmtpqptZ@OmujqqpjrtspuqkmnonprnqsqS__XW@Sssrpopnppstpqkq_?YnrnloiZ;YqsmskoVIHiqokuojqspqnsrWB[upsvsnsurg@KmsmptomrqorsjutsmnorqorXCEADDDVpsnmnupmpqmkrtnhBHqtqsuqYB\lqnpsonHHZppmoomjsrngjtUGZsjuqploqnqKEeqqosqpronptmsqnqortlspfGAZYUGTontkssmmsorlrkrpW?Vqnslm^FXqssqtkUBKnspnrspsrtsupsZDZqrosnppptlSF]nltmlrourosqnsnvsooslplOCaoZGXtolrrnuunnponrpqeDFmoosqW@^qslpr_BEfqoqptonlqjmqujWCYurotsrmrvpe?Loruosrnrpqnrsqokmsqosrm`EOnW:WjssoonqrrvsrspovnKAcmqwq^>YmsqtcE>avlopmnpopntimooY@UtnnhnrqpmtrAErqtjjpsorrsprqoopurqitsnN@dWASomlrpqhmooopktqkp\DQprqkUE\lpsfBA]suoqsqsnphtmsspn\DZstqkrrtmlspOH_mpsnpponnitqqmsrolnoorpZ?OVDZmtrxnqonoqojpruspnDEfpkocGXV[VKDUotmmumnrjmprj]jnkYCXoppmtnqmlWn_?Uqlnlkrnlsmnqujlrlnkoqnoe=?[BTsqnprqprkopisrrpnnZ?ZppoVFFB>CCNuqtnspmvukrssZ?MitYDSmmpnoqpqQGZh@JqqsnqrnwpmoumrnrtnsouprmRI]FQpoksqmjrirmrpnpsnmaCakmsk\]ZW[ZgrrolpppsprrswnOCVm_GYolmjlkmX?D]uCAimyqoonoprooonursqrrsnsmeEK>`rmjlslrlonpnpsqqsqYEatkploqolmnqkmnmsronupssprlAA]X>\sqnuoqS@FD^tVC\muqsslqinsixqpuuptkqoqknMC?Xpoprmkowprppmplqps^G]nvooqqspqrnutnqjrrtoknmjus^CF^EUnppgudCB\EXn\IPlltlmpiltmolroqmqpxsnkko`FBYlkqsrspnsquomsruqoY>Yrrmmksoqrrrntntpmquormogonr^DEE\sstmjGDXYH_ko<EspjsoqqlkqqpstpsotpntqqvqAD]pqolusqof[XZZ^SZ\\^D]klullrjrnqnrpnpsvqjipnsnojlsZCDZlqtiIFTZ[DVW]LEeqntirmmrrpnlmqyrmtpsuswoTBUrrtnroin[A>BFB?FACC>[rlrpmrnntoqnppqjpmmprknmqotutRDZppo[B;?@E?>HC@DXpqotkknlirtqoswoprorrqrmk\jqrvronrsmXZYZ[WVWUX[ntqnpvomrkpmmpoptsnrmrtqrkrosrlVmqptn[\XTZ\ZTU\[nrpqpqkoxmuppolrnoknosknrlptjqolosnkoqpqqosmsqqsmmnrkvslrnusosslolnnsqotpprplqmsqnsmmolpnoposnqomqoupsprnplmlqntpmkqnnppsqortpmootksosrooqrmqvprllonpspntjuvioqsomtqpvrrqqnqnskuprqsrrtqnrlvpnlljnntqotqmnporpooqnkqrnmsmrnmntivqqrpnrltnrnhxqolnrtnsqpjrokrpnnqonpqonqxqmnunuonrlnmpkqmnquunojqjpoypprqropnqklpompropntuqqpqoosormupnmqsklpoqpqqrkmnstokqnqprqrtqumnnmlusoumnqqrsnupmqnrtqrpotplsrnomqmqsplqnmopqtppqrotqvxmokvsoqoqnvrrosrosoqsoqstnouumuporvrxploqrmorjotsnhqrtmmokpsqqqppttprlqkrsrorpqpvqmmmnmvqpmvliprlqltrprpmmmjoqpmntolqqnrsnkkmptlnhuoopqpossrvomoqqkmtrusomnqiusokpoqsoummloqntkloqquqqrqronqsupjpnllopmntronuqououmrqnmlprqprkmlonorpntorkrlqptmqsqpqrqorqjtvoknppnmmskummoqpsmmtnqmsotssqvrppomrrossknosqkqsowslqkopoupoqoosorunopiuruplsrroqmsrnrmslpmunrqqqrntnrorqpusnkqoqqlnovuqqprmmmnuqoqmprqmoproqorsrpurnoporvtmrotslomrosmnpkpkuwrpppqnnpqkrsrqnpupmqrnrnqqmomkpmxmoloorP5 96 64 255
slsrqpwnnrtjrtvsnoowrsspvnpmppmmtvktpqvlpqornrhrtqnomqojqkpproltmnropnkronqjqmpoolnlnlosinllqoqonjqmqskqoqpmmsrpkspnqpskpjppsopproolmrropqrlopokoqrkoqsqqvrnlsorwqlmuorpmqrkqsonqopomtnsqmloqttillupnpjpppspnrponpowsnqqonppqvlslortgrmskqnnvqoophoqimppppqqrsuoqpwmprrpxqqpinrpnunpqnpnmtsvoqtopkqtsqroonpsrqqqrrrvirtulorurootqlpsjlstnstupnliljomuouknmmnnoopxqkhmnprqnorrnqqpnoslnprtppolpnmplowqrronmpqpqsqqnuknnvnvrtoqqqotkorkoponknqsmqkmrpomrskqmtonnptrsslmqmnkppllpnsriskupnopjqqqrknqttpnumpsrjltmursrspqsllnnqpqqlmqpnrmnsrirnomjpopqplppplknmkqrnssupupolosqpmksoqkprpnqroptluorprlrqmqsk[VYZT\[T\XWhjslmZkpnnppsmpmptussXUWY^[mqrpVehsroponnnlsosmXmpvuoXkvqspnqopoqonmotkrnrnsppjnmlroYF?EHGDFDGEC]jpqW>Wmuoroprqqplnl_BDGFBAVkqLBYnmoqqqopstpptM=Snqv\LMroojqopioojvnuuoukoqoyooplppksF;[V\YWZ]ZJ]ont^@[tqxmqnroqmmrjlY`XZYD[hTEAaooprpuqopoqxT?DinmplEEYsnpojrnnjplotmmppmrtpspqknortcEH]pqtts[AVlps]F^mstpoltqnromoppnouTB\\DBIpklrnmrronrqWBENupploeC?ZmirvoonmpnlwqmsniipoqprkpoqppeIAbsmnn[C\tro^DZsisrpolxtmmvpqquut_EYEGBVrrpploruosseI@F_prmlorcAJ`rtsqtqjspluorttsprqlqslqqrpnoYCJjqnlYCSknlTGaqltnopmppopnpompqqWFCJV>^mtnqmkplqteDAEOsmrtsrwnZEHipunnrtnppqjjkulnqlowornnpmnojP=Fnsq_AWknoQGVxqplsrmrosuuqotrjrSDFSIEhqqsmmouosjKEKB[rrnpvrprsRAIormrulnmsvotmqokqqmsnmqmyroqnmQDUmscF]pkl]ANqnlpoqvqrrpprmosxmYBObBHmurrtrpomoNFWC>huosspontpuLBNoroltplooosrrvorsqtplqpqrspumDEhrqYDVypoUGCQoprkknolprpsnqntlZC]\CSnqntpsmlqWGFZ=VrrsnnqsrjvnkK@Wprqnuonqogrrouttjsponqqoqnr_EToqr]DZkmm]GCF]qoqprkttnqirronxXF]JIfqrumlonn^=EgKFaqmurroqromqoeBCZjlpqrppqmrlnursqtropnxhmorMAcptqWB\lqsZA\DC^uqswppsqmqqvnlnZAW>BosqysqsqaDCc^CQqtqonptvqowrnrb?D_npprtppoqnpokqphsrolmqxld@Elolr]=\pwnW@ZWHCdnqrppqqpwkkopoXBY?NrrrssswiC?[kRA_qtryprlmppqppooZCCipmpnjsstwllnnrnlponpuooVEXkrrnWHVprqU?UpVAFhppooqlmnktspqVBR>\nolnowkFBWjdEG[X[Xpmpru\hnkqntkT@KopnprppsmrnsnlqoupolpokIKhnkoq\C]onlWAG[pQCPrrnpvsnsltwon_@MIhsosrpuUDRkrV@J>DDKWqmlXJStwmmrp]B@Zssonlrqptoopqmkuqnppn[AMuumqt[D]qnr]?FAGfEGTppqpskuompmqWDFHumppnqnl]lrtoX^\XFJouquoD?Wpoq\KDBRlvmsrssorqvnqlpnrostplJAfnospo^B^rlqX@ZNFELJC[oooooqwsohsY>GNkopoqopqwmsqmrrY?HiomtqqiKFYlSDFLdmomqsoropoqlkruprtsjvg_CLnjlpslYDWrtkY>[p`IAC?A`ulnolsnloqV@CanqurqtspwsoqqoeCA]pmtrqpo`AE??A\roorsprlonrsqqtqrqpttnpvJE\npqonnYBQwrp\DVonoPEADHdonpusrqsnVD@oprqpqnosjuknmkD?YopnrsroofL=DNnpqnmuvvnmqqmtmsnomoqnulld?Ajxpoprw[E]oox]E_noyl[MB@Fnupptmrll[CRrnmwpoqkukqsphD?XqusplrsjS?@ICHlqprompvlunrpqqqxnqoorkkpVCZrqnmqur]DYplsUEXsorojm]GFXsmrkmupr]AVnpkoprqqtoproXBNsrvvrvmmWFBC@=;XnqswqhrtjlomrkpvlqsqqlqsjXirpqnsnmhYqlpsiWmtnmmmrniYkoqtptpppjZkrlmrmkmrsmmqoeWmqomrqqokkZ[[X[YeskqpslkrovomqtqtmnopoppuqwloorkoqqmostrnmmlkmqkqrtpqupnlvnoslppopsnrtsppqlrpqnopoqmnpqnrnmqslopjsnlmqkuoqnqvptrtqrqrqpmsorqqqrusnojmqromvsqrnrssritpqvopupopuunippossnmnpnksswqqqtrsxpsqkpumnpnonrmoojpqrmmotllotqnlopmlpmmpoqqpqoqultmronntqoqolrsnprrotkoopnrprqprrpivqunrtqmsnsntqntpxrpsnqtqokrmmtrrmposogqotqorqpqpnqjoroponivqoortptnsuloppojqrrqosoqrkrnrpusurqsolptskqlrslktmspplkrqoionplvqoqmpqonkosnulorpjsmssppusqwqnplnptluurqoupnopmmsqosmoooljrsnnkoqonqpqnkomqqruluosloqlnqsuqvrnnursqoupssnptsnpronromrrpqtloplpmtuprmnqmnjvkoorrrnooprjknonqngqkrmrvpjqtmrrtmtknklorrknuolnnortmqnnnotpoqmkmrrrnwsmuoqqsrsrkpontnknuprnqnpqlqunsmwqrrtspppoqoqmrmrlpopontjrolqpptqlpulnupllqpqumnprjoloottotqnpstturnihunonlXkqlptvrpuqrqjqoX[XYYYknkmn[onnoTpshjnptmrrnolnsnojnlTrpprvknmnpZjolohrssnrqltsmonlnqmlplvlorolZD[oqtmnrmqpqjlnVD@EC=@XroqYEWno\CNrmmplnntnroorumsnkbATpptqmqrq[@]nmnpjnpqptmtrnuppooqnrqrrotur\@\mnrqonwopmmspgCAYZ]Ykpto^=YrskIDVvklnlmiopmllgmtoqWD]onltqpingCGqrojtoormpsmnlruntonomomppvntSHYrkkquqrrnssnspR@_rlnsrro\EWmpvdGG_uornvnorunpurinn[GUmquqmxqloDDlmrnrmttqnpsmllpsmqqonslloromY?YsrmsqsqrpqqorsaCNnkqwpoq\E^knnsc<DbrqpoltumtupsnolWDYosrtpnrqrSAdmslsonqnqummqsksnnlmqoounmsuYE_mrotopyvsuoiljtIBakpknmr^?Wrpoqm`DDhuptonwrrmrnqujVAVmmpgkqpqlbDUsproosmmlqotmpomnslnqvurW][SWAXottrsqymwpmorqq]DUhkqloq\EZpqunrsSALloopomptvqqrus]AWnsnwinmrqk?Errvqwqmrplmnmvmmrmnklnr\HDCDDCUlqpllpqponpunqrfDDnlpplr_@]kqupormJDZsmnosqopnpossT@[uqyrrsmpqnH@foqsmoovnmqmmomurnnukqugB@PT\@ZpounmonrpjnolrnnQE]noopr]CZttmoprWBGmrkmmnlnmqrpsm]D]qunonnsmorSEWpotopmlopssprjouopmqpmsNCao[FYosmonktpsrnpptqniDHproov]I\rqqpl^=DgwnqmopsqoktomrZEVutqnnpokrtd>Soosrnmqpskhnkvqkonpnuoo^AIqYFVruujnyqppprqotsqsF@dospoYFYpthodED^olnplrupnqmnptnXDZhqmpqmrqsolFBiyqmrpspmtrqprpnqsswounsG>haC[skrvwgnsklskkpops]ASkjksYKWpjllG@]kpupltlqnmqmrrnmX?ZkpmvropplqlNCbopqlrpsnqmorvoonomvmoskXEMVEZntsqnpmsqostlnokoqGAfwpnZHYXZ^KFOqppoonropspnjVpvn[CYmprsqsoppZo`=YrmrsoknqopnposmpoqpmmphgDD[AXlmpqqpstquoorpjpkpWE^uorVEAEE?@Oonpimsprlnoon\@RuqZI[orqqtouuP=YeCJroivqrsnqonpvoqstmookonmQHWBZyrtnhpspsoqkmwnnqpVCYqpolVV^VX`onnonntrprotssjI=[jSFWqurntttXB?`mKEnpmlrrmqukqjuwlrknmqnvmkfEG:Xrplqtqtoowommunmop[DVtrqowmoosokpntolvnnslqqsrhBC]TH]josorp^BCAYqNF`uqmlsrrlrpqlooolppnumqlpQCAXpsonpnnorrporttpmrWB^sprknqmuorlpmusstsrrrorsqkbFF_?_prnrs`FFVEWudETqqnoqnnmqmkrorurtnompoqnUC@YupnmklmkorqmqqrrilXF^ntnpstktjoptmlrtmttkpqrsrnn[@GBYopmqhC@VXC[lmGDpomlsuqktpttnnprpmoprvpokBAZqrmoknomfYZYX\U_Y[ZEXrrnvploylnorstlkmtoprppoonrk[AA^mrsfJCTYUG]XWLCcoutskoqpprpsrqopqonsumqoXI^otonornrWBA>DACAFGCFWornqpnqquotonnrrptuoroosjnompOEWpnl[@BGBHBCGFDLTnmmopqsrmrqsqqnrrmnrrmsrjXpomqprqoolUXW[\]Y_\YYlppusmnptojklsomlmqnqkomsoovlqrVlprpnZZY[XY^]VYYnqpqqsnropnmnqurnoomppornnqjrujtuloorsqmslmmnnmrsnolumvopnqqtmopnlprlmolopqsmqprppnvutlnuqqmopmqtpounnqrsoqtnrlrjqptjoooppkpssqnkllsormpronhuvrlrmmjnppnqplmlrmurpurlrnosqlotmnrhopnomquytlorqvpomsmpsstpqmpmqssosoourkqrpppstopuqkwvnpnjonpmrmppoqnrqlloskppntnkpppmnnpnmsuknqsqqpllvonmssmomqsvrlqqsoqqslrjvqotnspmqnltmsovsqqptolpoqmpklqppsnuhrnromlmsirsqohmpsnploorsurolpnostsvopnnlonmkpnmqskrooqspprtslqmnqnsjsqnpsqqmhkknsqqripqoiljlqrqoqosqqonumlllsomopwqrutnrrupjiinqqqlppmnnoquluqonkvnspthoqoootsqnlooosornpopvlopnronnnoovplqpojiwjupsnsorooosrppqsppqrkptppopnpnrppppsmrtnqoqpnokprmvsmqnpnpsnktnnsmkoqnpqxrlonmnnsunrrssqqmnmooqmiwmrrqotopnlklprprnqqtpmuptppjoprqsllmnpmtnnvpqoussrolumomnqkujspsuoutktosonsmusvijpokmnluusrlmtqptrspolrplqmqppnkroprlrqqrropnqrooqrprppoklqrnmrrrrlpnupqrnnqstrluoqlponqnunslmturlurssonprprvqoironoqrqkmoqnmvrmnrrtsqvpsqmupoumvvoltpoopqwqnumoqrouktmstP5 96 64 255
rvolupmsorommpsqmplpjplosupstupsmsrspmorlspolonnrpsoqrjnsojnornnjqppoopjrpqqotiqprptssqtwplnqtmumpimpqnmokomqqrpmqsxprsuqpooloqlrjpstrqsqrtnnpqmrophpmjrrqsmktnonrjrrnkqloronnmtptnlouoroqxoilonnsjqkopprprqnrkssqhqnntounroljsttkpqkvmonolproipmsttmkkkolnnnmtnolqknpiqpmtrsmtmpjpropptsnmmptmqlkmpsnmornjotnotqkrpqpnpoqpoqlnmnpoqoqlousqprlgokqploliqtrqnqmkpqnqllootskssrtprvvqtpktstrprsknonprpqsrmkurprloomtmqrmqspontprpossgqukqpqkmoqlolvqrpltopsqqinmtqssjwoorrqmmivssrtqqopmonnlqioorqttvqotnsoqonowmjorwpomnpkomsvqqqmspqrrllpopqpsqpnqptuorpqmsnppqnqvomqnnivqttusspnpkppvooplqnpllqtqmpnuiUY[Y\_Z]Y\XjqpmnYlkoponnqptmrnniYU]_[TdnroWlqppoqmiqqnttqjTmqorjYgmoprmpmjpopmspotmnrpmqlqpwqln[B@KG?@DGEBAUqmqYD\otnskplolkqtt[GCL;D?[pqNIVroprsonovolquP?ZsinYFIpnnmrqqqmmonsqprqolpurqsnprmrfF>R]XWXY[^G[lnrWC\noppjnprsoknnj[YUWWA\mVEDggmkqsmlpqvpmT?CjsoojJ@SloptntsnoonphpllmmpqsqmmqmqtjhDBZpmjmlZAXvro]BWqmqqqonpqiokrqtsmkZB[SCC@mnqpioqnypto]F?IptvqneG>ZlpnntqtsqpsnoonrrkrtprqjtoqotfCAdquooSFYrumW?`roplplqwtnqqnsqmuw\@WABBXumsjoqrsntlcD@@_rsujqra@CemqrpqqmosqkonqonmporllqpnolqqTFFjpomZCWssjTBXpporpslhvrqolpponv_DGES>^qsmomqpnipmJ@B@omtkpvjuY@BhqqtoqkplnporoqsnrsqptnqnkopgwUBJpmrVAYopmYETpornqwponokpuppswnWEBXNHgupnjoppmnkJ?WAVwunorpjlo\DJkrppolqvsoqvwqoumsnvpqomttwnlsJL\po[D^rqpZCPplotnpxtqqrpnmmsopZHReDQwqqotkskpqP@M?FfjkokomonivPJSsontsrnqplmmrnsorjunsqpusrjknCEhql[C[nrn\@CRpmppnpjqumurproonYBY\?VormqsrnrnV?HY>UrsopqvqmorplKFUrprknlqmsrpqpoqulnvrtlypomo\BQptn]GXsqpWECCWkntosmpruoplprpm[?]OCfvpmpnmnp`DGdECaqjpoovrnmqnslEDYsumqopkklqqrpjnnopijwosprkL@cmmoVDWvqra>YDFanorutqqrkrqtnoqZFYDIljmnqpsobBAb`CMsoosoprsroqquraC?fpqtrorpqqnqmoqsruuuoosqmeAInmrn[?_rtq]G^VBJepwotpmqpuqrmnmX@\FPqprttojlHEYjUB]mpoqssoonpqrrkoWFDisjmrpnorpnqlkuppmltlqqxUAVsnlt^A]mpxWF^pTEHmpnoppoqqsrpqvSFXDYqppnitoDBWmhCE[^ZZmlorlTronqnmpWCPkokxorruntppnpmppptrpmmC?mrpoo]?[qlqaDGZpOGRrnpontorkjmmo_EK>epqrkonYENko[@@CDCB^lppWGKtmuqtq[G?Vuroovppowlplrlmpktmqn]AQspkmlYDZqpsX?AKHeHBVqprprpopoqpiVBBEqwqnonsnWjqpjY\VVCHnpilkIELqss_K@<QfplnlmqohnupukmoqvjrurIChnqpsoZA\jpq\CYLBDVDD[pqomnqsqmsq_D>UouuqirptspsoqqnYB?kumslikKAYkSACM`trsplopmpprsltmrnmppmp_?PpqopntXAVpks[@Yr_IJHC?ernlrpoorsn\D=\rrntoomslqksqsfH@`srunjnqcDHF?GYlnnjroowqrqqrpvqtsrjrnosQ@aomppsqZF]sqmYHYsqnVAGBHbpjtqpqsunbBBkknlnoppnkonsrgIDXtutoknss_MEAMhsorronmnqvntkwyomsplvosohBGmookorm_DZnroVBbppqmaIBCHllnsurwnu\CLixnpprmnussnnjFAWsolpqsohPE@PGJelqovoyvsvmrmnnsrpqrnvrmrWFYvorlnqpWB]pmmWBVkqumstYGFZrsqpospo\D\prnluprqvqqomZFQqmnrsrroUAD>CDBYutojmpsqnqqlmsrootqsqnioh[koqqptpkfVnomqjUrpupnmooiXlopmksnpoqWlqornonlspmjrjk]jpjokrrmqiV_][U[lmrnpqrrssunsoqljprpnsrqqkrmoqpmoroqpmlpkmnqnuoopomtnsnqnoquqrrmnoolrmmspqtqmkkqmtssjlqsoorllqllnssttmlirmsmorpsrmtqrxpmnojrrpuqrksqmmpptsrplpkoooqrwqolsnprkpsrqoqurtrlnotpvwtmnprqrnoopurruvglqornqsotmrxqnqqpooqtpsnlurrmknqqprmnkorqsoopromstpprslqirnjmskomrrnrqlkklorktqpuonnqqmpsonolunrlvqsnmpqorqqvqssmotnsrstspsoojqtspjrqnpplpomvmnppwonpiixkstnkqqnpspunpppqprtujptomqnqmqsnqrvpqvnnsplsktvmisorplqomppqrlktnoloptplsrqntmrmpongnprmpknqlwnqpmmmqnkpolsornptqspormlrtlnsqrlnotqnlksnujqlnrnosrquqnmsoqnonvprplsroqpnlpojnspooqonmnxnrpvuoopqntnspqproroppsptptpqtmtrwknntooqlrlkotomlmtmppqtpnnqoqmolognjrroorrpsqoprnlnhsprurpsonmnkquljrprpjjvmqqoppmopopppoosjwppnsuutrtlnprnpoqvntmqrorotmrtpumpokmptroormpponlWnorptournvstpwrYX\\_ZdtquiTjopkRknoqmrskmspluprprprh[mqrntnplrmVlkktutrponssmlxsnkqpouqpnsmtpn[EYnsrpussmnvnqlWFBF@CBUmqrXA]poWBMmonokovknrlstosopnSCWtnnnxsrsX>YpspnhqrrnvpmlppusojtmppsnnoroUF]urlnnqnrtqmsneB>^ZZWhqnsZE[pqdL@SpsrrtnsoqmplqljqpV?]vqqtqrioc>IqlqoqlnqornsrqtppqmskpnprnsppYCXvlkllpmrpsmlvpNE[ilnsrtl\B[kunjBEXppuppsooqmtrstqnYCWqspoivmrqDAonloolqiprppkvstqtrppotpnqouoWC[oprnqypopnqqsmdBOprqnust[@Zorpnd?@^owoprrkpqqqpsmoZGTppputpplmTG\mkmqlqrprlsmoptsnqlooquoopnn\A[qomormsrssruqqrFEgqrktmqW?YujlrmYBKcuopxnqnwoouupmZFYotqmrnlmlZCSmrsppsnoqkmnpjrmqjqtnoukW]YZ\>YrsovlsprpnlptnpWEUqmvkppX@YtkopuoTECrwtqirotmrotorWCWpjqoujswndAHnssqsnqqtmlmpnopptljqnwXB>GFHAYqunnqkprurqopqicCFhloltr`HZklnqpjqOHZgnortnqpmntjk[>YwootnrqpmoPCfmtluosonrtnoqqpismnlsndAAaY\FVutuqmlqvpqptrolqOAXsqqssUC^rprlmoSEEqloqrrqllsoslr[@ZqomvrlppmpUBWnqmqovmnirmomtsmprnpprrOE[r\@[rsormlurpsnnprureHFrrhpnWA[pkhjq^BDepotttmjvstqsroXDWnpnoprrnmsdAPotrlorrssrromnkutpopqnlb@OlVKZqurpnrtqoopunloptL;etrvrWA]rrnhfC=brspostpupptrpnt]>]psrroqptooo<ArorslrolqoprrrsirkoqkorpGCiW@\rnqpsoqprpnqtpnmpbAOnwqp^BZqspfEC\mpsruqprypospsjpWHVpllqqpyutloKE`ormssrjturmmompsqnlqrtpYDN[CVnxpkpoorrrrtptplmt@Cblrn[CYXZZH>WsoqqmtorllrpnZkrs\>Zstgqpospm[i[ESqsvmpqwjrssqpojloolpqqvkCE^>TkplqppsvnnpuimrlntRAYsspXFDAF@ESqlpnqopnurknmZ@SqraB[rmwqoqlkO?\cBFnqtqoopsqqlrpnvnopoqloprQFaAVpljskplqptkntmlnnrWDZqroiW^ZWY`nuplmptrpwunpoiKFVjZBVvqtnvnrOEHZmI=jworqrmtmoompjmsrmmqpnnme?GB[qtvqqnplmnrurrqmlpQ=XnsprsqlpmnopprtsprqnoqsoueE>[[BYlrttmmZ@BHVlUDZptqsppqprnqrwpounpqmkorpOHE]ujqtkjomqmorqrlnmsVCVsvmsqmpsnppttpuqhkqpotpnqlaF@Y@UsmonlcCI[Cao^ITopqrqqspsmtwnrluutmkmmsr`F>[qonospnqqppmqlvowt]?^rroqwplkooquqponnmpspumopso^CDA[pkolaB:ZTCVxjEKomsrlmoskrposnitrokopnrvkB?\oktpvrqrrW]YX\\\[VYA\rkmqpqsqqltktnltsroptprppqqoUE;XqmqnFCRZ]@[XTLGennnqshoookopqvrppropkoorSA[ssmmorss[>A?BBDDF>AE]mmnrmrjpsoxlnkmrsnsqqoupupmppLAUtrrZ@AEF=<CFAGD\rorokiqsnosrrwqnnoonroonk\ioonpqsqnrX]Z]^Z[\[[\osqmvplkqsqhunqrnnlrojplsnmmttj_nkprnX[Y]XX[XZYVimopnyupnurukptvspkspukrlonoprqyppomovplusqnpprpsssnnpthmtojnponppoopokllossmjtppkshmqploqqksprnmmrpvrqolqmsorooiowltvqqrqmpnqoklopponrjqrnnjlolpkklpppvrkokurqmlkrupsvskmrmnvnpstospnosmqpwrqvovqvruxqmslrponqrmvkrtosrosnpmoplpnonqrnqntklqvqqsnoqrnpmmprrspmmrqoopqkpqpmlqqmtsootpnmnotnnrsqmtnkmtqqmolusqptqoulmrjptrirustoqunqsmspqonponqrmitsvmptkunqqoqqopsomtsokmotnqnqkmmourolqournmkqnrsmqllqmjmnqnnqorqptmnsstpvkrpniqrouponnpoluptppnsipnlvsllppmtmtsjkoulnsknkrpponovopsppssoomolrqmtrsmpunmsottpnnqolshrnomruspwnprmplplurnrkmqrqtpmolsprqopotrskornrmqpynlvsorpwqpnjrpolpomrmonpvluqnlppprpqsprrtnrnqtrtuoqprmmrnnknqoqqilpohmvonomspwqpmqqsqhrrnkpnrurjqsmqjnrnqnqlmnqlrsosqoqkinmjrnonvpusmvpsslrnirrnpnqprtrmllotuoppoonnnjvlpnpplqmrqmsntpqrqlpnrntsotsqsymskpnppypopokloupmvkmoosoirqmvvqjrmookurjpisouvupmjnniopputpqnnqplotoooptlomksmopiqrxqtqrtnnkpqlomsvrqpmsrpmopptunpqptlssrppuqlooP5 96 64 255
olrootnyupjlsqxsornnqwmmnnmsnsnqopnlqpnoqmnoqkqkmrrtroloqpijlrnqqlpntoppojlstyrmlmnnkssollprnpsroorrskqpqqmqppnppwrponpnnsnvlnmopttlirsupvqqopmqnopqoqmqsropksptortmsmhtrsppsmqspmrqlomotoqsnrnpkumsqpsqossmkoqmknuptnmjsqorrrnmmronmornosppspnpppnorrplprnusqmonrprmrsoqstrpmqptnksotltvqnmmrpoorquoomnnmonpsopqunjssrroqmnvpornprljomosnklqyqgnjmtvrqrnvsmoqmporlrnnoltsmomolqqnopqoomqtisrtqlqlsqmrnorqlposwokmnmnukrprtqnlrrplqirooqklnmmtnrrsqprqlpknopulmpomlqmqqspqonqrxtrmrroponprmssnmnpnpqpgnrktnmqpolprqspokpmmmrrnoromnrtjsqqmpmooqpsmmkponpxosprqosrnqnrlvmsprqttnoqptntsroorpwsklmpolppnpkpjqkmpklmtjnnknltswpnqoqokjrlpokqrrvnnlkvspmspprotolnkmlhqruswkmlopmnlunvtrnsmknnvpqppoomoolrnmjZY\U]ZX\YTXknnulZkpptrtpkqnnnmmjZVXR[[jqnmblokjqompqqrjpkfZknqioZlvtrmsupkrnqnrouqsrmnkmmknnnpqXB@?BEDDECCDUprmUD_oomploqkoksroZCEDAE?YssRAUsouprpppsqurpNAVupqY@MluulpopsnpmuppplskquqvkpokpsmiGDYY]ZZ]^ZD`lpmW@\qmrqnmqntuqrtgXZXY^G^rVHB]rssosqtoornqWBAguunhLCVmrtpktqpnokmspirnpkmtrnosnspjkDAYqunosYB[uss\GZprjpsqqjpoopnqqqpnY=W]CBHmrmsnoqlwnqu\ABMonsqsg@Ebmqslovpppopqourlupqipqqnnqqspd>DdnstsWB]qnnYC]sruprssovqqinmmnplVB]>F>YwnrptporwoneEAC`puorqpcEDbusqnnqrukplypnprmqlpvonmsmoom[CHhjnqXGXpur\AZmrqpornqvqproonopm[DFANF\opntqrpqqocKFJJqnrlpotsVEDkpsppruksqoopsjoqqstvjtrynnsrnUDFkurZD\nsqWB^rnpmprrnmpnqrrmqqqYFERABktmrxppoqpjK?Q@ZlpolppjsvQEFjnrqpnnmtpppqtnmqkllpropnsrpqtQFWvqXFQsqoY@RomumpjlooosonulmlqXAVeDCquqtmqolpqPANF@gqponpnpnnqQEQlvqpoptspoqonqmovrmrmoqmvlqrkCGknr[C\nnm[DDRvokpnlqtvrsprnloo[@XZDXupptnqjumRFJ\ERsqqrotopqqnkK<Touorpprsrsslrwtoovmonpprsjq]DLqnnZCZpwl\G@@UqslnopnrqtrkrmprTB^L?`wqsooppn\CFkB=frkproppqvppplE=[ltpuqnppjooopprqnqqnkootsqMActrvYCXmnqZD]AEcjqommornquposnlZAZBFqmropurs^EGdZBNoopropjsnnmlrqc??]lusrqoprmmonmppmnspqrnoqhHHoopq\@_qitXDY\AEepporpmromnntstUC^EMqwnqonnd@EWuNB[smnonnqtoumrnqo^BFbnokqprptrqvqsrrnlstrslnVDZlomoTFXroq\BTtQAOnmrmnoojppnqsp[ESD[pptqpojJCTmiD@Z\WWltqokZlsouoltWHHgsrtmqmppostsprwpkinnqhFAnmqpqVD[poj\DI]gNFTopnplsmsponunYDFHhpnnporUFIrsSFECACBYoolUDNmpqrorYBE\mqrpnqprlqsurnptpttqmZHUlqsplZGZunuYD>DJeGETqsoopmjqstwoZ>BKrnppopki^mpuhWY\YAEgoqrkNEWnspaJHETgrstmrpoovqusmmqoqqnqnHElrolomVE[nrj\B\H@GQAC[lmjqsnqltopYCARpqnpppopoqkmsnq_DDgrsjrnjBF[jX?CQfstpjosoorqsnrqnonnlrmnbELknsttj]BZlkoXD\sWDFA=DhpqpnroonspYCE`nqnmsqqrpilvjpbACbtjnlnlo^CBF?CasomprlonlnuttntltronqvroSI`luqooqXAVrqiSBVmqmQ?GFBjsonosmrroYHBovqsrplkipmpnljGBZjnponqqphKCEUjousipqrrmrqnopomppnplolqeAHnmonsonTD^pjraAYmnqjcOCCKfrpqotnkrU?PlmjmnnorotoppmODQswmujoriR?>PGIntsssmruposmnprrsoronkspuYEXqonnkvn^GYprlW@Wtomrqn_BE\husnmnsqZ?\moqxtllovpmppWFKsqpnklmsYDCA@CE]koqrnoroqmovtqopqqqqqqktgRksnqponll\kllnkRlnrnnmrrkUjljvqqmpofZislsmpqrvrsjprhVosrpmtmnsl]\TZZUqosnpsqrqprmmtrhkosqosqnpnqpwqvqopoprsrrspopyklpommonvollromnskorsnsvsrrnyqsmsomrnqrsrmqonpooqoojrpqikpqlpmroxompmrqonrrqokssquknipntpkplpqqtsqnmnnqhptlvlnstqnpnroqotkrnpnorrnrntosqpoqnsmposmqtnjwrnmsrqtqgqmnnpmsrloplnnopmooltklrwpknnpuponojhortrqoptmqtoqqqotunlmjsuqoortuptsiprtlrxprtqpponotoptnpsmpqnommtqmmklpqsploopqmsmqomsqisopppopmpntopomsnorrpplmnoormsoxnrppoqnwvppwnmtsvlqqtnrqltsqlrpnrompojsnlsiopjqqqmrpsktntunopusrqtoqqmppnplrrmsplvmklonoonrpnmoqptsrtnountoopprropplnrqnnkmvnoltplktmswumopnrlolnlrrssrpoonimhuivirotspornmnmnrjnpuqlpooptrtroursopkumlqsrutqoopvprprqqtjooqpponnqplqorqlrqpnplnnrquuulrsvrrpnooqnnrqrntsosjqtlltiqqpomnrrqntmkrnupsqmnqptosnqkopqqtroroqqlnnlrqqpjjmoqsmopqppqsuporxmSmopoopomprltlql]XZ\`]hoppiXolmhWhkkpqrpmqnpunrqknpucZnorrroqmqhXmtnnponlnmonvlrtqomoppknrvnosqY:YukvnmmspoptqrZ@CBDFI\pnqYB\onZFQtoptqqoqmtunmonuhqY@Zjrmppjpo]EVookqhvtotootosskpoqtoomspkprmWC\smpsorntpkmotjF;X[[Tjrsq[AXoskGJVqpnnunoqttmlmoonlYI^nnvtprmrfDPrrhmsrtqprppnqpqnmmrpsvmsutkr]CUqolvsonlqnkllmPD_sqnqltsXDVlpmfBCWrtqmnprnjnupkqotZA]poqmsipqmA?gunpuuqqkonqnqmjnprooqmnlntntX@`qnlorouorqnsqs_CRmktunpp_E[rumue?CanumjlqnrpnsptstSFVnorqqptukU=^ptoortsoqutqspqqpjrlrlqjnmuq[C[qnmurrnrwslontnIAfnlrpqq[D\mrlkrY@Fhnrkwpomiqsnjrs[?Vmtskqqsql\FRqkpotirmtjoonspjsmotultiZXY]XB[nktosnvqomqnrlr]CVoooqqqXAXsuqoqrWAGhnqpnqummussttXIXiqnlkmlqskHIpolmrrlrqnolmxpuqlsnqqqX>EBDFH]nqmpsuokqtmkrrnlDDinnqvo]A^rpnlonrMEYxpmopmnnmmmppVCYlulotpstojKFdmptprrnprqkxosnsoonrjtbDCVY^BZqprrunnnpsoqwluoZF^nrtpq^BalqnpsrY?HpnorqsqmnnosqoZL[looqoqjrmrSC[qnoqomnorvrnrnmqqrnnrwnMD^sYG[pjknonmkqopmmmskaAJnnpmtYEXrnmqt_CDiohlrqrqqsqpmltZ?\ppplqwqrnndFNqqrqnqqllqsvlonjqpqqsopeAQt[FXpoqjttuouosoutproOGdljxs[DXomtk\I:fplrqkrvooswrqtv^D^nmqsponsoro=BkouolwntolsrmrmvpqjmoppoLDcWCVmrlnqhsqnmmololppcDQpkqqVEXltldBD^qstqqmqopmoqrpun[AWqsnqmutlqpsIAgkkrqnnssomoopmqopopqmona@R[F\popprqmsrwpnrtsqnpBEdtot[@U[ZZIGYpukomooolqorg^jonWE^rpunpnorlZmcAVnpqpqsmmojwsmptqwnlnqntmHH\CWkorkntokmkmsmkoops\DWopwVEABF=ENprposnipxopmnVASroWAPrntpplnwMBZdDKpkxnksloprmqqtwnqonkpmltP;ZIWqmntornuosrlonqrutZDXjqsjYVXX[UksnnsoqpspnvpqkGDRnZ<XpmklporUKLYoFEhlmprssqrnqorprkmrqvssqn`CIIWqnrlspnoppnnoqmrutYE`jlnqqoqnkpsqqlrqqounprormhFDV]G_qqpqstYAID^tRF^rqnnnortsooposrqqpojsrunQ=AXlhojtqvnnrrrwjslpn[DYsqskpolosuosnqouljookqvsmsaDI\EXosnrrb@BYKWs`CUqovoqtloqsnnslpnqmoniooq\GGWomrrmolnrkniprtrnl]BYpplntnotqqmsosoorrypqpsmlpp[DDD\ooqqcGEWUB`qnCBnlmnuqlqnlnlnpuorsmnquoor<=\snqrmvmpiY[T[`V_aW\A]unnpkmmrqnrpsqnlommmpipumqkqYA>_ppnlNET][HX[]FIdpksmqpuuqrntlrrpopomsqojWBZnotornpnXAHD=<@GG@DA[jnrmtltostonrmqlrrptnnqnklrqrI?WlomWCFIEGCA;A=AWrntmontlqpkmqponrktloqmqpVgsrpjrqokk\VUW[XZX\X]hqjpprrvolupmsorommpsqmplpjploo^lstul\W\[]YWX[V\lolonnrpsoqrjnsojnornnjqppoopjrpqqotiqprptssqtwplnqtmumpimpqnmokomqqrpmqsxprsuqpooloqlrjpstrqsqrtnnpqmrophpmjrrqsmktnonrjrrnkqloronnmtptnlouoroqxoilonnsjqkopprprqnrkssqhqnntounroljsttkpqkvmonolproipmsttmkkkolnnnmtnolqknpiqpmtrsmtmpjpropptsnmmptmqlkmpsnmornjotnotqkrpqpnpoqpoqlnmnpoqoqlousqprlgokqploliqtrqnqmkpqnqllootskssrtprvvqtpktstrprsknonprpqsrmkurprloomtmqrmqspontprpossgqukqpqkmoqlolvqrpltopsqqinmtqssjwoorrqmmivssrtqqopmonnlqioorqttvqotnsoqonowmjorwpomnpkomsvqqqmspqrrllpopqpsqpnqptuorpqmsnppqnqvomqnnivqttusspnpkppvooplqnpllqtqmpnumlorprvptpronqpmrppkoponnqptmrnnmpktvqkhnrsnpqppoqmiqqnttqnkqqornpkmoprmpmjpopmspotmnrpmqlqpwqlnromxtlmqtronlqmqpqsotnskplolkqttrtpyhqlrpqovmroprsonovolquqlqsinpsjpnnmrqqqmmonsqprqolpurqsnprmrjmkmtnnnprttplnrlpqnoppjnprsoknnnrolnmnqmqrqsgmkqP5 96 64 255
lsvqqtqriookmqlqoqlnqornsrqtppqmskpnprnsppppovlkllpmrpsmlvpornilnsrtlsorkunsmrmppuppsooqmtrstqnppnqspoivmrqpntnloolqiprppkvstqtrppotpnqouompqoprnqypopnqqsmsoqprqnustqmporpnrlmlowoprrkpqqqpsmoqtkppputpplmqtmmkmqlqrprlsmoptsnqlooquoopnnrnqqomormsrssruqqrmrrqrktmqmloujlrmnovluopxnqnwoouupmpsootqmrnlmlnppmrsppsnoqkmnpjrmqjqtnouonspqskprsovlsprpnlptnpmrsqmvkppomptkopuoorjvwtqirotmrotornpnpjqoujswnjnpnssqsnqqtmlmpnopptljqnwooktsunpqunnqkprurqopqiipsnloltruuoklnqpjqpuqgnortnqpmntjkrkpwootnrqpmouppmtluosonrtnoqqpismnlsnmnmxpssmutuqmlqvpqptrolqmnnsqqsslpurprlmonrluloqrrqllsoslrrmqqomvrlppmppolnqmqovmnirmomtsmprnpprrprnrrmqrsormlurpsnnprurpumrrhpnmnqpkhjqsoonpotttmjvstqsrooqnnpnopn[XV\\W\X]\Ukrrso[nomnkutpopqnlqiZVVa[Zqrpj[pqoopunloptnhtp[rrmno[nnhtpjprspostpupptrpntskspsrroZCGBBE<AHBEFUrolZBYrrrsirkoqkorpWCGA@FEWqpRBZprpnqtpnmpunpMJZpuoZDRpoppqmpsruqprypospsjpnumpllqqlRHYUYV\WX\@^srj_H]mmompsqnlqrtpkZV[YWAcpPCBcrrrrtptplmulU>?inppkHDUokrsoqqmtorllrprqorsskqstgqpojED]mprnq\IVpqwSE\sqpojloolpqqvqprukT>YWDCDsvnnpuimrlntVACRsposqeH@]tqlpnqopnurknmqmtqrxorrmwqoql]C?emokn[G[oop]D[lrpnvnopoqloproswnVCV=F>Slqptkntmlnnd@DCbromntq`BJduplmptrpwunpomrsqjqomvqtnvnrj]HEdqjpaB\qrm^@Yompjmsrmmqpnnmplno[DIITDZplmnrurrqmcE:=GnsprsqlpXADgprtsprqnoqsounpkpqoolrttmmommZ?EnqnZG[sppZC[nqrwpounpqmkorpqur]H=VL>domqmorqrljFFOCWsvmsqmpsnUCMppuqhkqpotpnqlosmomksmonlqpvrpWBXvqYC[rqq\CRmtwnrluutmkmmsrssk[DNdBNpnqqppmqlvNJSF?nrroqwplkooPHPponnmpspumopsosponrpkoljmgojo@KfrwX@\rlmXF>WposnitrokopnrvlnlZBT_C[rqrvnsporXEKWBPrrkmqpqsqqlpDGSltsroptprppqqoprhmqmqrmpmqsZDNkpt\AYnqsQBDBVopqvrppropkoorln]F^K@arssrknloZDFjDAgtmmnrmrjpsoxcC>XrsnsqqoupupmppmnltrrqmnrsjGCdntq\EXrokSD]ABerrwqnnoonroonosVBXACnsqnvosqfGDcdEOsssqmvplkqsqhu`DE`nlrojplsnmmttnvrkprroqptcBJoqomX@Zpny^CW`EJbptvspkspukrlonZC]DWppomovpcJF\nOC_psssnnpthmtojnpZAEgoopokllossmjtppkshmqploSDUsprnV@[pvrZBUqRFHnooiowltvqqrqmYAVBVlopponnCDWne=@XUZTglppl_nkokurqR?DnupsvskmrmnvnpstospnosgDCqrqvo`D`ruxZ@HXrOBMqrmvkrtosrosnZ@JCbpnonqrWDMtkUDIDDFAXqrnY@LprrspmYGDXopqkpqpmlqqmtsootpnmnYGPnrsqm^AUmtqZ@B?QeJCYqoulmrjptrir_FGGqunqsmslZknpkW[[R<MovmppDHSqqocMBCVkmtsokmotnqnqkmmourolqHHgnmkqn\FWqll[@TIADQCDZrqptmnsstpvUECQiqrouponnpolupt[CCjipnlvjA?[kPG@PejkoulnsknkrpponovopsppdFMomolrqWG\smp_AWs[IGEAAcolshrnomru]CJ]prmplplurnrkmqdDGbmolsprqaCBIEHWornrmqpynlvsorpwqpnjrpolOBZrmonpvUHZnlpYC[pqnSEEGCinqtrtuoqp[@@mnnknqoqqilpohdKBYomspwqpmcMFDKmrnkpnrurjqsmqjnrnqnqlmnqcEGnsqoqkiY@UrnoYI[usmvbOF?Kjirrnpnqp]GNmllotuoppoonnjCIQpnpplqmnT@FJGImrqlpnrntsotsqsymskpnppypXCVkloupmvT@XosoREZmvvqjrYDBTurjpisou_HYmjnniopputpqnWDOlotoooptUB@>F@BYiqrxqtqrtnnkpqlomsvrqpmsnYiopptunpmYplssnYluqlookkoYjsrrqlppmoYoqqrpopvrurnqqh[jmtrqolnpm]VT\\UmlpvvprulvnopvpspsmoolssonqwnoqqtrwnmplpltkpnooprjolmrsipkosnjirunqmmnornsqssttrpspqpsoplqrqtorlitqoplppnppmsnpulkqrnprnomnlptqonslpnmpopvrsqqrtmmpnqroomnrlmoolntnlpptqntlnnorqpnlqoolspprqqnppomstqlplvmspuoronjpvnuuotooroopsoimsqpsstlmllmkupkmnmstouptpqpspnqntmlnpqorovnsrpjtquonvppohkookqtqrnnpolnlkrqvklqhnmqosjsnplmnpjqllsopmluollutnomoqvinvqqoprpumrmosrssqqrpqxunrqpkntnpkqurromhormoqkuqqrrpmntplpjqqmitmsqirsmolrkmrsnwrspnqupspqotpqtloopoqnptorlpoqvnonljqoosmqnpkommlvuuttmmvrpolnskppqsxpqmmjpvnonmqspmroqlnspqormptoopusunqtpnroqoosusplnonmrrsttslqnpoosqumplrnmtrslnlsmpksqonrropnykspokpmkoxmslssoswrurlpmqvmoqmlonroousqoqqosurgoqsmspkporopupnopopsonunrrnqlttmosorsjknolqktnqoiuomrsrlosppnsnosookpjWionlopqjoknsonk]YYZVSoomok\ounh[guoosnrqvnomomoolsmq`lkpooqlprlXmnlltusnolpnnlqopsqmprpsjmnmop[GSqsrtpppqtowqr\EAACCB[qppSCZlo_GRonnsjnuqurksvqpvslSBXplqsquorZBRpjmmvomkgpnloqsqnopqtnqpprpopXC^psqrrsnqvoopohBEY\WRgsqo[B_pnnOF[pptprnqmsrpqpqppmWAWprgspsnndELnnnqotqqtsqpsmooqpskxnnolsnsrSBVprrqxnrpwroqqtRCWqnpqsmrZDWrrlkFE[vroorppnkvrnsoula@\qonrsnmspEDgpirrknnkrqrrosnsoqnprquppsmv]DZtnsknrrlknnonod@QotvmoquYDXqsmnaCHbsoksumnrrpopqonYB]hppnkmwlsVA^linnoupoqrrprnvnqwtkolopmsyo[FTtonronkkwqmrpou@EcopoprpaEXporomUHCdononrromtokmuq^CYsrpmssqum]CRmrplqliqoqljlvmqrpnlonnl[ZZWYEYrqritlqpqknpmrq[CTqnltupY@VrooqotTCLnnqstktpismpsq\AYronjnnmopkAJvwrmosyrhpxuuqnrpmnjlpmYCEBEG@YlnoonosppnqmorrgCBgrnlop]AWrnrmsrsPAVuqjkpqomqnpppUB[qsqpnnsqlrIFcmonknsnvklmptmpnkolpmocBGVTYD]tptpulprqtlrmmtnPDUolnqr[EZsqoulpU@HhpsososlpplqrsWA[jqsorutospPF\prtpnrmmtoprrojpqorqlomOJbh]B[qorsqokjrssrspgmgAHrpqnrZ@\pmsnqSDGgosqrsqoosjqxsp[BSqoqqlmnnpsb?HqssrnosmpplmjqpnnvnssrvcAIk[E\pqmllkvmsprltpjppLB_spmtWHYonns^EAalrqpqovpllrmuovWC[sqoposjnnqj?GlrjvrpsntstpqqnprjtpoormQ>eUHZqrlmpmnnnmpsoomonWGLruro[BWprmf@>WprppsrlmnoprjrrpZBXqqytrlpolrpPE`mlnouopnsoolurnrpmqkspqZAPVD\rrqnmssmuqptlrmspoC>hrwsZBZZZ^KEShqnqsqlsosoonYjnpVDWpoqpjpppjZkYEWonrrrkiosmqqrrtqtqqnlsqhC?\CYslmpjrojysktoqujriUBTsmpWA>E>?BKnnqmmnqpqorrrZ@MuoYBYoulsnuqsMBXnEGsmjotonnnlukhintopkjnqtqRKXATumonplptprrqmnpmmpXCZtjriVV[WZZiqqumsokrslotqmKBTtZBZornlnqkN?BYkKAnnpknqxvpqmppsnsrtsrvruvf@GBWpkrpprqumnrqqmmspo[AWqojvpsqrtqqqllmomrmtnpupmhEFZYBYqnloqmYGB>VnQB[pmmsnonqrynsqilornoksshpKKE[rnjqpqotnnjpnkqpxoV@ZonjpnqpmwmpnlrqnorqonqqmoraAAYC[lpppp`A=VFVs\BOmkkonntlxkkrqkwsmppoonrl\G?XknroqorripkonrooppYFQlunomlqmsnstrusrmpspqnmpwqsTCEE\qrkraE?ZVCYsoCDooskvmqsqoomsrsnlosostousGDUtoovptpkmW[[\[WSXZZB\uprnvsnoppqkmjnoroqmsorjrsppZEA]rqumJAXVZDV\XLGitqlroqsospumturskojppssqXB\qmrpoqstVDBAGHDGJBHA[qlpotqmslonpqrovoronqqtrspusqTDXrrjYDEFFEABDGI?Xpulkqipuqppmqqmqrqsmpmrpm\hmopoqpprk_SXXZZVU\^YmlnrqkwrnrmqooukpovsmqromoruqqpSqnrplVZX\TV[ZVXVlqquuopkrjpqjropsipqpptopqpmonpnponvrsjvqrspklqrrmoorpusplromnrqpmmomonmqouqqpnpmtoopproroqmvptmjpomvrpqhuopjkqluoqnnsorqnptrlqltrmroqrmtomrnrkprqtvrmmsppmpntkpootoosjnprpptqmrqmsqjqmqqurklsnsprtqpqsrrroqpsrkpqnnpronqmmrpsmjopqtrsnosqotlkrqoqoshppnrtojmqpnmptnrppnosrosnttppmwnotrrpuopqnoprotvhsokotsuimmonkqnmoknrmplrnktloqoprvnquoussnlktnrsrhnssnnrospqnpmotmrtsmlnjurpprpposrrqnoourspprsnnmpopqqnqkjooqrtorppsswqsopqompoqnnssootrmltmnlluqpponqrspoolmnonlllpqnnvnpppsnpmppnnsqklumnmosnrrptqrquojotoostvqorpmqqqsuqnnujoswtoqnrspuunrsqpnlmmrmqtproopomnnlsnnpiopqpropqqjokqouqmoplqotrumopolplontpkpnlqmynonrrppsrmqhpqrornsosnlwmwpuusnnrutksrqorrxpvtsspnlxqlsrnrqopvmmosqsptnlqrmqosquqoqqknutsntrmqrqpsqrorrvllrpkopppjtoplqkoqnrjqoprrmrsqntqpnmsmlqkrmsrsonrkiststoqposrrnomyprnosmnoosP5 96 64 255
mnpppuopqnqtosnmqioolqoooqminontkqrormnrpotupqpkosiprrmorqrqlnqqpmqpoqlspqnrlspvnrmnmrpqjlrrnppopropokktqosurhlmotulrprpottnqknmvomtoompqurorulopronrrpmrrqormqjukulmoommlrwlopptnqrmnrpsnqnrroptvosmqskoqjnqsptortutoovrunoqtwxntoqpulmqwqtssvnnpssorotpnnorpmpqnlsrummptotmlummulwossqoltppmstmqomqqsopnrstpqoorrsotomnqnomrmmhosmvqopsupproknuqqmpqtovpppnnnrtsnoqqotqmspmvokroprotpssonropkomvsuiotopnpqjttqoqomisuynssltqooovlnmqsvspqmonqsqqppnksvqpposrputtqrmrpxpphrmpqrsossoptnnonlnlonlsqmpornttpnnpkqmosnosnnrrooptuovqpporptrsqonmqlpporqolprmqnvmsoqtllpqtqnoooqtvrnonqprsospjonqmloloqorrqmqqkpoqtmmtomvosrrlppopsppmgunltmtposnrqtqrnlmqqunmojmtjpnrpsospmrrnnsjkmnqpvtsnolpprllrrkqskosi\YZYTPX]W][klnphRlnqlpsrnounvoomR[[V\WnpmlVoupjskmqqmolnpfXnsqlmWkmooqoissjstpokpuslmukvnsrpoooT@BBJBD<?AA@Xnsm\?\rqpwnnrtjrtvsWBBJEFFYvnO@YpmmtvktpqvlpqNEWrhr]DMomqojqkpproltmnropnkronqjqmpokEAQWVX]RWV?\oqoY=\mqskqoqpmmsrpg\ZWZZFVpOCCgopproolmrropVE?fpokkJEPoqsqqvrnlsorwqlmuorpmqrkqsonqfEBXtnsqmUBZttiU?^pnpjpppspnrponpowsWDZZACDqvlslortgrmsVDAMvqoop_DDTmppppqqrsuoqpwmprrpxqqpinrpnu`CD`pnmt]IYqtoZ>[tsqroonpsrqqqrrrvi\G_?BEXrootqlpsjlsfAFGfpnlilja@Hauknmmnnoopxqkhmnprqnorrnqqpno^?CgrtpZBVpnmZ?YwqrronmpqpqsqqnuknXICIUG[qqqotkorkogDA>GqsmqkmrpZ@GjkqmtonnptrsslmqmnkppllpnsriskZCGkpj[D[rknZG]pnumpsrjltmursrspq]??SFDjqqlmqpnrmjLEKEXomjpopqplUCIhknmkqrnssupupolosqpmksoqkprpnPEXptVHYrprUEPmqsorlpqjsqksnnljsUDPeCInppsmpmptuRJN>AjtrqqrtmihsQBOonnnlsosqoqpvusoovqspnqopoqomABkkrWEWsppSA@QropslrutqsqtrptjpZATY@ZoroprqqplS?OYDVsonmkqmopnmkJDVopstpptnjjnqvsynroojqopioojcATuouVB\oyoXCAC[kwmhvmrpmqtpwron_FXNGcxmqnroqmXE?gIIdqoqphornmoopiEH\opoqxolqrnmpplrtsnpojrnnjpJBemmpY@[tpsZDUABdtlpurpqttsrnmlp\G\H@ptpoltqndB@aaCLoukosqqoupklrn_EEanrqloroupplonnlomirvoonmeAEwqmsY<TpoqYET[BFgpsvnpsmnnqprtrZG\CQisrpolxkB@apPDbuturortosrrpplo]HDjssvmsnprmlorqnwnrtsqtqjUCVuort]FYrqlZFUqVEIjonpusqnlopiknU=YJ\ltnopmlIBUngBAYZ[Vonwsg[itnqmkpQDMjonrvsmrtsrwnorsrpunnrnACjqjjk_?Xqlo`BGZnO@MojkjmrsqunmknY;O@nqplsrm[BRuuZBGE=E<Zsnq[APqsmmou[HA[rioqrrnpvrprsmnpsrmruVAOsvotm[BUqqm\A@DIkKBVnmrqlmsysspkVGAGqnlpoqvm[nppnVY\]@IkploiFHWrtrbK@BRoxpknuosspontpumooorolMCaooosr\IYrsq^CVMCDUHC`nprqrqpqmypY?GSloprkknolprpsnqYGAhptqpneFA_kV@?MdtmpjtrrsnnqsrjvnormrprbASonqogr\B_ttj]CYn]FBFAEdruoqrrqokmWGG]srqoqprkttnqirdBAjmsrlvtqdH@ABCZsjpprslqmurroqromqonmpojKC^rppqmrUA^rsq]EXpnsK@BEDerptqnoslq\CAmqpluqswppsqmqhKAWnqnnkorscUFDVloqpqmpsqtqonptvqowrnrplqdADortppoqYCZkqpSF]olmqjHB@EholrrjqpwYAIqlunmnqrppqqpsD>TpomonlpnUEFOFPnnlpksnrqtryprlmppqppooopWEWmpnjsst`?UnnrW?Yonpuoo`GATrrnnumprZ?UlpqnmlppooqlmW>SspqmomkqWB?ABJBVorjmrsroqotmpryslnkqntkoi[opnprppsi[jsnlmXqpolpoqvsWjkoqrpsonhWjroprpqrrnpvsnoUpwonumrvroX][Y_UmskrmmwkqqxnqmlowttwmmrpqmmqssonlrqptoopqmkuqnppnqnkuumqtqqsqnrtlsnktltoppqpskuompmqmqspumppnqnptprtsotsssqsuqusklrpoqjoqoopvmsrssorqvnqlpnrostplqnqnospototrlqnmprsriuppoooooqwsohsoktkkopoqopqwmsqmrrnlsromtqqrvsnqpqsprmomqsoropoqlkruprtsjvgnpnnjlpsloqmrtkokqpttnnlnnulnolsnloqlmprnqurqtspwsoqqospnkpmtrqponnrjllproorsprlonrsqqtqrqpttnpvkronpqonnpohwrpsqmontmrnqsmonpusrqsnmqmtprqpqnosjuknmtolnopnrsrootpjqkspqnmuvvnmqqmtmsnomoqnullmlmkxpoprwprrooxrrtnoyliqommrupptmrllppvrnmwpoqkukqsplklsqusplrsnplmmpopqprompvlunrpqqqxnqoorkkpmpsrqnmqurtqpplslrosorojmqrsosmrkmuprtnmnpkoprqqtoproooosrvvrvmmnsopmjhonqswqhrtjlomrkpvlqsqqlqsnomrpqnsnmlpulpsmnqtnmmmrnnpooqtptpppnqorlmrmkmrsmmqoinqqomrqqokoqqroqpiskqpslknXromqtqtmnopoppqZaUXY[goqqiXotrjVilkmqkqrtpqupnlvnoshYlopsnrtsplZhrpqnopoqmnpqnrnmqslopjsnlmqkuXDWqvptrtqrqrqpm\BEDDDE^snoS@ZroVIRqrnrssritpqvopupop^HWippossnmWCWksswqqqtrsxpsqkpumnpnonrmoojp\EXmotllotqnlopmcCAVYYZmpqo\HWtmnHAStqoqolrsnprrotkooZA\prqprrpijDQnrtqmsnsntqntpxrpsnqtqokrmmtr[@YosogqotqorqpqpMDWoroponi_DXortgIA^uloppojqrrqosoqrTEWrpusurqso@CoskqlrslktmspplkrqoionplvqoqmZDYnkosnulorpjsmsdCNusqwqnpVAZtluudDBgpnopmmsqosmooolSE\nnkoqonqpTAZomqqruluosloqlnqsuqvrnnursqo_C]snptsnpronromrrIDiloplpm^HZrmnqmY=KboorrrnooprjknoXDXgqkrmrvpj]GPrrtmtknklorrknuolnnortmmWXWX]CXqmkmrrrnwsmuoqq]EUrkpontW>WuprnqnUDEmunsmwqrrtspppXDXqmrmrlpopiALjrolqpptqlpulnupllqpqumWCE=B?BXttotqnpstturnihoABhpooql[GarpuqrqjPFXqopoponkmrrsnWFTtshjnptmrrIBbnsnojnpkvpprvknmntqnolf;F\\WEZltsmonlnqmlplvloTBVqqroq]@WrmqpqjQAFmmrpjmoroqprnnXFYormmplnntnWBZrumsnkynkpptqmqrqrmtnmnO=[p[C^mtrnuppooqnrqrroiHKqmqmn\DYnwopmXFEgpmpqspoptosjnr\BYqqvklnlmiob@Jlgmtoqmqsonltqpinspkqro[GMo[@YsmnlruntonomomppvLG[uprkUD_qrrneFAepsmrrlnsrrosrnmZIWrttuornvnooHAmurinnrtlmquqmxqlopqqmrnK@i]DWpsmllpsmqqonsllor\@NlosrVFZsqrgFDZrspppnkqwpoqrrtkWA\qiqprqpoltuKGgpsnolnqposrtpnrqrpnumsl]BPZAZummqsksnnlmqoounmrIBiumrZGYYb`LHTiljtpolkpknmn]hmrYBZmuqoquptkWs]ERrnqujlnlmmpgkqpqlvqrspriBFV@UqotmpomnslnqvuvnsrQAWoot]EFDL@JOmorqqsqshkqloZFQqpZHWrsnnspooOBVfGQqqrustnnnsnwinmrqqlmrrvqYDWEZlmnmvmmrmnklnrsuqp[DZllqlUVYZZXjpunqrlqqtlpplnM@WkZHYormkqqsRAB]qGChposskmruqyrrsmpqnmmpoqsbBHIXmqmmomurnnukqupolgUFWqpounmonrpjnolrnnorsnooprkED_^@Yprronq]>B@XlQ@]rpsmtqtqunonnsmornrlpotoN@?YpssprjouopmqpmsoptXD\oosmonktpsrnpptqntqoproovshEE[DZlsjopiADVBYs`BNtomrqrmutqnnpokrtrkuoosr[@DYskhnkvqkonpnuoomnk[C]mruujnyqppprqotsqshmsospoosZCI;XrrqlfAA[VE_piDAnptnnqphqmpqmrqsoosolyqmqDF[mtrqprpnm\]`X_W]WT]KZrskrvwgnsklskkpopspntkjkspxnU=?`rmrgIHUU^?[WVM@frnmolqkpmvropplqlpppopqlYC\nqmorvooWB@I@BF>AE>@[qntsqnpmsqostlnokorsnowpnouooPG[sjqYCBBAEBCFCAAVtvnrppmprsqsoptqsujtrmrskTjqopnposmlX[YVWYRVZ[[jolmpqqpstquoorpjpkppruuormrnrnUiponlRW\Y\UXXXX\isuqqvrorqqtouuqjpoporoivqrsnqonpvoqstmookonmoumopyrtnhpspsoqkmwnnqplpoqpopmlumnwsnnonntrprotssnpjvjjsnqurntttsolvmsrtpmlrrmqukqjuwlrknmqnvmkqrngnrplqtqtoowommunmopqqltrqowmoosokpntolvnnslqqsrqmprjusjosorpsonnoqkstuqmlsrrlrpqlooolppnumqlpspnnpsonpnnorrporttpmrnousprknqmuorlpmusstsrrrorsqkpssuluprnrsnssmrnuurqqqnoqnnmqmkrorurtnompoqnhpmpupnmklmkorqmqqrrilnstntnpstktjoptmlrtmttkpqrsrnnpmropopmqqnmknpqlrtppomlsuqktpttnnprpmoprvpolnnoqrmoknomjppporluprprnrrnvploylnorstlkmtoprppoonrkvnnsmrsjqpopktsonppooutskoqpprpsrqopqonsumqoqvuotonornrnonkqnpnstpsnornqpnqquotonnrrptuoroosjnompprnpnlrmotouoptsqyknmmopqsrmrqsqqnrrmnrrmsrnotomqprqooplnnrrtovsoppppusmnptojklsomlmqnqkomsoovlqvmpprprqpprnpttmoprqpqqsnropnmnqurnoomppornnqjrujtuloorsqmslmmnnmrsnolumvopnqqtmopnlprlmolopqsmqprppnvutlP5 96 64 255
rmmqpnnmplnoqqtvqqnplmnrurrqmlpgjnnsprsqlpmnopprtsprqnoqsounpkpqoolrttmmommullrqnptqsppqprnqrwpounpqmkorpqursujqtkjomqmorqrlnmsmpmsvmsqmpsnppttpuqhkqpotpnqlosmomksmonlqpvrpxoovqopqrqqspsmtwnrluutmkmmsrsskrqonospnqqppmqlvowtsltrroqwplkooquqponnmpspumopsosponrpkoljmgojplxorwomsrlmoskrposnitrokopnrvlnlqoktpvrqrvnsporsrrmonrrkmqpqsqqltktnltsroptprppqqoprhmqmqrmpmqsmqokptqnnnqshoookopqvrppropkoorlnrssmmorssrknlooqqsknrtmmnrmrjpsoxlnkmrsnsqqoupupmppmnltrrqmnrsjipsntqsrorokiqsnosrrwqnnoonroonosmoonpqsqnvosqttqqsrqsssqmvplkqsqhunqrnnlrojplsnmmttnvrkprroqptnoqoqommmopnyupnurukptvspkspukrlonoprqyppomovplusqnpprpsssnnpthmtojnponppoopokllossmjtppkshmqploqqksprnmmrpvrqolqmsorooiowltvmZ\ZVZW[XTVXlponnSmrnnjlolpkklppl_\TXU^nqmhTnupsvskmrmnvnpo]kspnk\iqpwrqvovqvruxqmslrponqrmvkrto\EBFAC@BC?CAXnqrWDWtklqvqqsnoqrnY@@CEEFYmmQDXopqkpqpmlqqmtRBXtpnVANtnnrsqmtnkmtqqmolusqptqoulmrjlMEN[_\^XZ_A\sms[DZnponqrmitsvmppT_WZ[B\qTCFcmtsokmotnqnqP@@furohJBZrnmkqnrsmqllqmjmnqnnqorqptmnsjICakrpniZEXupoWAYoluptppnsipnlvsllpY@]XGF>koulnsknkrppZABUopsppjHBZmolrqmtrsmpunmsottpnnqolshrno_EHepwnp\@Zlpl_EXrkmqrqtpmolsprqopo^E]>BEQrmqpynlvsorbJDC_jrpolpa@E_onpvluqnlppprpqsprrtnrnqtrtuo\CGdmrnX>Xqoq[<Vpohmvonomspwqpmqqs[;GEQ>\nrurjqsmqjeGADGqlmnqlrsZFFfqkinmjrnonvpusmvpsslrnirrnpnqUEMnmlVB^uopYBXnnnjvlpnpplqmrqmsn^CDWI?jnrntsotsqoR@U>ZnppypopokQBNlmvkmoosoirqmvvqjrmookurjpisouUHYmjXASopp^GOqnnqplotoooptlomksVBO_DMxqtqrtnnkpP?N@FprqpmsrpmopOGTnpqptlssrppuqlookktpnsrrqlpplGCjqq[CXpvr^EAVqlrnmtrqolnpqtlks[?ZWC[vprulvnop[CLZFOoolssonqwnomJGWwnmplpltkpnooprjolmrsipkosnW<QunqX@Yorn\DHF_trpspqpsoplqrqto]?TRDaplppnppm^AElE>frnprnomnlptqfCFWpnmpopvrsqqrtmmpnqroomnrlmMB]ntnUCYtqn^?XABdqpnlqoolspprqqnYCX@FqqlplvmsbHBd`AHpvnuuotooroopsa<@eqpsstlmllmkupkmnmstouptpfCLpnqn_@WnpqXEXaAHipjtquonvppohkoZ>\GOrnnpolnc@E\vJ?^hnmqosjsnplmnpj\?AjopmluollutnomoqvinvqqopTC_mrmo\E\sqq[CZxZAKmpkntnpkqurromQBW@ZqkuqqrnI@Stg?DSZ[VetmsmRnsmolrkRELjwrspnqupspqotpqtloopokACnorlpYD`nonU=F[oR@PnpkommlvuuttmWIMCelnskppZFWpqV@=CIABWmqsY@Qoqlnsp]DEVptoopusunqtpnroqoosusZ?Ponmrr]G^slqWCBBOcN@UlrnmtrslnlsmZ>FIonrropnuTopogYWTTKFolsskLJWurlbIDIPkqmlonroousqoqqosurgoqL@hpkporYC_pnoZBZOBAXCE]nqlttmosorsT>ARlqktnqoiuomrsrlZFEgnsnosfD>[iQ@BJ^opqjoknsonotopqljsomoodFSnlrkuoYFXrqvXBWoYDBAF@gwpkpooqlprZBD]lltusnolpnnlqobFD_prpsjmn_BCGG?]srtpppqtowqrsrnnpporqppjODYovtsonWFSnuq^ETsvlSIF??foplqsquorZB<kjmmvomkgpnloqjFAZpqtnqpprbKC@SnpsqrrsnqvoopoqoqpsmiksqogBHonrvsvp[G[rnqXF]pqpqbL@@Giprgspsnn[ELnnnqotqqtsqpsiHBVpskxnnohVAFN=HiprrqxnrpwroqqtspjqnpqsmrZDUrrltqrp_EXorpYATvrnsouXM@\qonrsnmsYDZlpirrknnkrqrrXFMsoqnprquYCF@IFDYtnsknrrlknnonosmsotvmoqukZjqsmnopul\kksuiWnrpopqonkXphppnkmwlo\jolinnoupoqrrpnWrnqwtkololV]bX[\ftonronkkwqmrpougrnopoprpwrnporomjunmononrromtokmuqtposrpmssqumqpomrplqliqoqljlvmqrpnlonnprpqnprprqritlqpqknpmrqqprqnltuppmmrooqotopsrnqstktpismpsqsnpronjnnmopqnrvwrmosyrhpxuuqnrpmnjlpmpprortmplnoonosppnqmorrmpomrnloprnlrnrmsrsqnmuqjkpqomqnppplorqsqpnnsqlrnsmmonknsnvklmptmpnkolpmolosmkpqttptpulprqtlrmmtnnqkolnqrrrqsqoulppmolpsososlpplqrsnnrjqsorutospksqprtpnrmmtoprrojpqorqlompwuhsoqqorsqokjrssrspgmrnorpqnrpmrpmsnqhqrposqrsqoosjqxsprojqoqqlmnnpspljqssrnosmpplmjqpnnvnssrvrnkkrrspqmllkvmsprltpjppnonspmtmuoonnslrnolrqpqovpllrmuovmpqsqoposjnnqmltorjvrpsntstpqqnprjtpoormxkpluqqrlmpmnnnmpsoomonjtmruroronprmokklprppsrlmnoprjrrpqooqqytrlpolrprrnmlnouopnsoolurnrpmqkspqpnnmqsrrqnmssmuqptlrmsppokqrwsoopqqp[nnhqnqsqlsosoonYXWYWZjpoqlSlppjZknrronrrrkiosmqqrrtm]mqnlsqnploYlslmpjrojysktoqujrinoksmpnnkrkUBUnnqmmnqpqorrrZ@AHBCBYoul\A^qsWBNxrlsmjotonnnlukhin]BYkjnqtqpxWASumonplptprrqmnpmmpnpptjrmmlrn[DXqqumsokrslotqhECX][XmornWA\kihHBPsntnpknqxvpqmppsn]E^srvruvqmbBIpkrpprqumnrqqmmspoqnmqojvpsqr]DZqllmomrmtnpupmPC`ooooqnlXDVntmbAAYoopmmsnonqrynsqiUB[noksshpmxFDmnjqpqotnnjpnkqpxommqonjpnqpma@ZnlrqnorqonqqmocBLnopqlppZCXnjms_F@almkkonntlxkkrqk`FVppoonrlotOBZnroqorripkonroopposglunomlqm]A]trusrmpspqnmpwqL<eprsqrk\=Zlolpo^GEgooskvmqsqoomsr]AVosostouts]=Woovptpkqnqrsqnioqporuprj_]WXYCZkmjnoroqmsorjrsZCWrnrrquZDWsmpqlsTCMqtqlroqsospumt^E\kojppssqqiFImrpoqstmqontuqtwounrqlpXGD@F?BWpqrovoronqqtrspoFDoqorrj[D]ssrnoqtU?XpulkqipuqppmqZ@ZrqsmpmrpqsG@epoqpprovioopqllstpqlnrh>K[W[@ZooukpovsmqromoruSD^junrpY@YosjmqqRAFlqquuopkrjpqjrXC\ipqpptopqpRBYpnponvrsjvqrspklqrrmoorOH`pVEYmnrqpmmomonmqouqfCGpmtooZC\oroqmaCIdjpomvrpqhuopjkZ?^oqnnsorqnpfEJqltrmroqrmtomrnrkprqtvr^@QpY@YntkpootoosjnprpptO@cqmsqTDWqqur]?F`sprtqpqsrrroqps\>ZqnnpronqmmoCFjjopqtrsnosqotlkrqoqoshpIAg]BSmqpnmptnrppnosros[GSppmwWB]rrplDC\noprotvhsokotsuiV@XnkqnmoknrmpJE`ktloqoprvnquoussnlktnrs\;P\FWnrospqnpmotmrtsmlm>Hippr[CY\[\JATourspprsnnmpkYmqnZ>Sooqrtorpl\obDXopqompoqnnssootrmltmnlloDCYBWqrspoolmnonlllpqnn]AYppsWC@CCAARqklumnmosnrrp]DQquX=XtoostvqoQCVgDLsuqnnujoswtoqnrspuunrsqpP?W@\mqtproopomnnlsnnpiYC[prolZ[SXUZkuqmoplqotrumolH?UlXA]pkpnlqm^ABXrJCjsrmqhpqrornsosnlwmwpuuscAKH^ksrqorrxpvtsspnlxqVF\nrqopvmmosqsptnlqrmqosquqfFDVXH^sntrmq]DEF[rRE^vllrpkopppjtoplqkoqnrjqoNEEWrsqntqpnmsmlqkrmsr\BWrkiststoqposrrnomyprnosmnoaF?ZE[roostdKFYCVqaHSnmlxtuqqsirpolrvmonnousk[CDZkppslsqtnrrpqpnqrtWC[pqvoqrnpnknpnqmqqsuprnqqrslZDBBXjortj?CYZEYpeI?mqonmoqnooropumpoovrtmroiA?`pmqrmrkomW\W[U\[]YSDXmtlruqrmplrntsnpmnnopropsriqV@AXmqqnI<TZ[HZTULB]rmvunuqnuokknrlpmqpompnoV@XmolnqnqqZ=AH<A@BDGBDWsonrrlqsrooqpmnjrqlpnkoxooqqrSF[sop]BACBA@AEBCCXprmqhsrtgnspntuknsvsnlsniWlthqpqpkqkVZWZ_WWVRY]tnstopqstvmrrwqrrsosmnnsrptjqnp^lqpppU]\[[Y][S[ZpomuqrtnqptnqsoqrssjpqqnrnnsonsrtptmqjkrnoqppxsoojtmlmlmhmoppkqpomqjrumkmnlpopmnwmptqrxnpnnovrusosptlisnttnsknorrrkrpppvpovoppqqvorvsrqqpsnvmrsorrulwvntpuoqlooplxostoqpjtrmgmkossvnmmrkoqooqtgqpsoqruspropopoqorrvssquqoournlinmnqpprquproskoomjtssknnrmqqqoirrsjmnmmkslpppqnpspmovsmrnlnrtovqspoqqqmqotqmlnttsqluqpjpqqoouomppngqoopowqoqousosmmnpqqqpmnsumonsqqposrkpoqroitknjnrtoottloqnqnmoqoulqrtuqnlhkwnxmnropmqtsrsqpqmqqmrwmurlppnqoqnrnqooqsmppqnnlposrottlqrnnqqnoqpookkkxouptspmvmnptlmnnuvvrnoooomppjltnkiqrnwrpnunopmkrnpnomjkqsosmnskpwroprpoqlpqoqloqvrostpmsprkljpnqlmqqpollmnullmnsnpqnrmoopprqkksolusppnprounoppnumppllnqmtqppmppomqslosnswommonrpptmmknmqqrosoopjppqkmkspyssjopsnpqtmsopnqxsrqqpqnmptrroonpsqnrrnttpplmmtwssqqmsstplprptomoqjqppsonoolnqpsqoqwpplmotlmmnpoqknlmsmmjqortpoP5 96 64 255
ntprpossgqukqpqkmoqlolvqrpltopsqqinmtqssjwoorrqmmivssrtqqopmonnlqioorqttvqotnsoqonowmjorwpomnpkomsvqqqmspqrrllpopqpsqpnqptuorpqmsnppqnqvomqnnivqttusspnpkppvooplqnpllqtqmpnumlorprvptpronqpmrppkoponnqptmrnnmpktvqkhnrsnpqppoqmiqqnttqnkqqornpkmoprmpmjpopmspotmnrpmqlqpwqlnromxtlmqtronlqmqpqsotnskplolkqttrtpyhqlrpqovmroprsonovolquqlqsinpsjpnnmrqqqmmonsqprqolpurqsnprmrjmkmtnnnprttplnrlpqnoppjnprsoknnnrolnmnqmqrqsgmkqsmlpqvpmolpssoonqmnloptntsnoonphpllmmpqsqmmqmqtjqooopmjmlqnovrotonqmqqqonpqiokrqtsmkqorhpplmnqpioqnyptorsljptvqnnrkolpnntqtsqpsnoonrrkrtprqjtoqottpnrquooisorummlvroplplqs]XZZX\[V^a[imnok^qmsjoqrsntlqqmiW\\^TZnoml\iqrpqqmosqkonqkWiporhUmpnolqqisqspomppmssjjonpporpslQIEDB?CCBAIHZrrpTEZsmomqpnipvumoPB@G>CISunL@ZqqtoqkplnporoPFWrsqYGMqnkopgwpoqtmrlnoopmprkpornqwpkGBPY_YZ\`X@]osv`@`pnjoppmnoqlunh`_WX\CUlTJDeorppolqvsoqv\DBlmsnrIDTmttwnlskyspoqqtrqpqpqplotnpxthFE[nmmsoYD^soq_JZqotkskpqqmnlsljkokX@XY<IEwtsontsrnqplX@EMsorjueHD[usrjkoorqqlrprnrnsmpmpmppnpjqg@HdprooXCYpql[B\mqsrnrnqlooksrsopq`DWBECSrsprprknlqmeECDaoqulnvdG?kpomooorptnrtmsqpnrnplkntosmpr`BEcprpWCVrqp^IZmpnmnpuqrmlplqjpoo`EC@TA_upqnsumqopb@?DJrpjnnopiUJDjprknmrmmomqnvqrwkoqsonorutqqrPEJpno[D]pqvX=Vnqpsoponpoposoosop\FETIDoropltpqtrkKCSDXqmoqsruuuTBLmmpnpnmrnpltrtqttukounpwotpmqpTD[mnW@WqsrZCQttojusrnjvopmpoqssXBMfDMrkolsorsjmQCMBEjnqlkuppmltKDPxsnlsnltuntmpxnsuporoqpnoppopEFipq_=\sqnZCCSitskormqpqrupqqlo[CTaBSqnmprpwooPKH\EWntppnpmppptnI@Xplsrpooslqqlqxqrnpptsrnpont\EJjmmZH]pkoYDG>Znprokormmpqpoulp[A_JG_uqtqorlm`EDfOCeowlplrlmpktmhCFYospkmloqpqpsolnxlsooqqprprNBaoqpR?XomqaDXBAernnqpnprmqporpiUBYE:nssmomin\C?`]@OohnupukmoqvjrudCCenqpsopnrjpqrpopoqsoqppqobAJsqms\H\kro^HZTEEkspsoqqnnojtumsW<_ILnppnpqnkGF[lNCZpprsltmrnmppmpnWEEhopntnnlpksqmorstwsplsrnNEZoorsWEZjmr[A]oT@LhqksqstumnsrunSAVD\uqlrmljG=WofJE[Z[[lvqto[frnosrmYBFlpsqqstsqmpupsqssntoskj=GkpqsuXLYopkW?C[pOAJonsrptqmtutokXFN@grnjmso[ENnmWDIAG>JbomsY?UosoqosZDBTormtqonrokowppqmomopoZ?Psurwn_DZpixWCCEI`NFXnnnmnrsolpqsY?@Jmttqilqk_kyvo_W[RAGorpqnGIWmrneNIBUhnqpnotpmmnomkqumstmrsJEhqpospYF[sprX?_LEDYFDZmqsrqmnrsrrY?ATkpqoputojmpsqnq\?BjrootqjFATjOEBKcqptpkjmromqnlvpupnmoon`CMpmksnpYHXpqo\AYnXHCB=E\otnpjokrrm[@@dtrkrpmrnpqrrssgAFaqljprpneEDF>GYoqpmoroqpmlpkmnqnuoopomtMF[qnoquq[EVnooUEVmskTGD@@bqmtssjlqsXBEglqllnssttmlirdH@ZrpsrmtqrjL@ARerrpuqrksqmmpptsrplpkoooqiJEnlsnprk[F]qoq`E_rlnofLIJMinprqrnoo[HNruvglqornqsotiKKVnqqpooqpSFAHHKnmknqqprmnkorqsoopromstpp[FSqirnjmsTBVrrn[DUkklork`FC^onnqqmpsXAXlunrlvqsnmpqo[DPvqssmotn\EFGFCFXojqtspjrqnpplpomvmnppwonlRexkstnkqmWlspujYlpqprtujk]kmqnqmqsnm[rpqvnnsplsktvme\krplqomppm[VT]XXhoptplsrqntmrmpongnprmpknqlwnqpmmmqnkpolsornptqspormlrtlnsqrlnotqnlksnujqlnrnosrquqnmsoqnonvprplsroqpnlpojnspooqonmnxnrpvuoopqntnspqproroppsptptpqtmtrwknntooqlrlkotomlmtmppqtpnnqoqmolognjrroorrpsqoprnlnhsprurpsonmnkquljrprpjjvmqqoppmopopppoosjwppnsuutrtlnprnpoqvntmqrorotmrtpumpokmptroormpponpnrorptournvstpwvpnssuqhtqumknopoionoqmrskmspluprprprlrqqrntnplrqmpkktutrponssmlxsnkqpouqpnsmtpnrrpnsrpussmnvnqlnsosmpolmqrontpononmonokovknrlstosopnjpntnnnxsrsokppspnhqrrnvpmlppusojtmppsnnorojsrurlnnqnrtqmsnnojuqpnlqnsorppqhsmnpsrrtnsoqmplqljqpllsvqqtqriookmqlqoqlnqornsrqtppqmskpnprnsppppovlkllpmrpsmlvpornilnsrtlsorkunsmrmppuppsooqmtrstqnppnqspoivmrqpntnloolqiprppkvstqtrppotpnqouompqoprnqypopnqqsmsoqprqnuspZiporpnrlmlowopn[UYZ[Zlsmom]gppl^ppplmqtmmkmqlqrprlsiXltsnqlooqqXkpnnrnqqomormsrssruqqrmrrqrktmZ@UoujlrmnovluopaADAJBB^upmYFXotZ@QnlmlnppmrsppsnoqkmWCSrmqjqtno^BWspqskprsovlsprpnlptnpmrsqmvkp[BXptkopuoorjvwth<FX]W[ktorYCYpjmHHOswnjnpnssqsnqqtmlWCXopptljqnkBKktsunpqunnqkprurqopqiipsnlolt[H^oklnqpjqpuqgnoQG[qpmntjk[>YwookCE\pmouppmtluosonrtWBZqpismnlsnAAhxpssmutuqmlqvpqptrolqmnnsqqs]?ZurprlmonrluloqcEOllsoslr\@[qomvd?CbmppolnqmqovmnirVBVtsmprnpprUCanrrmqrsormlurpsnnprurpumrrhpX@XqpkhjqsoonpotttF=kstqsroYDXnpnop]ECdsrnrotrlorrssr\BWnkutpopqnXDPqlmxqqurpnrtqoopunloptnd]^[_[@WsrrnhtpjprspostZHRptrpnt\>\psrroqUGHkrinuorslrolqoYE[rsirkoqkolCFptnmsrnqpsoqprpnqtpnmpuWCAJDCHXqqspoppqmpsruqplLCispsjpYHXpllqqpyTGUomrnormssrjtu[@VompsqnlqrtKBglrpmnxpkpoorrrrtptplmucC?U[WCYooqpokrsoqqmtorlNEZrqors\>ZstgqpoXCJnmprnqsvmpqwjr\FZpojloolpqq[D[rukkkplqppsvnnpuimrlntkMC`sZB]qnsmrtqlpnqopnur`AFqmtqrbB\rmwqo\?@glsmoknqtqoopsqZ?[pnvnopoqlobEMswnlpljskplqptkntmlnnrmbCOrX@WtqnowruplmptrpwunNB^rsqj[BWvqtnhAE\rupmqjpworqrmtmYBWpjmsrmmqpnk@CinoqqtvqqnplmnrurrqmlpgjGAhYE\qlpmnopprtsprqnoq`BTnpkpZBXlrtkB@Zmmullrqnptqsppqp[AZrwpounpqmkoPCcursujqtkjomqmorqrlnmsmpWFXVFZmpsnppttpuqhkqpotoBDcosmZ@U\VYG?VpvrpxoovqopqnZmsp\@]wnrluutmgVi^EXskrqonospnqqppmqlvowtslnEEXD`plkooquqponnmpspumVC\ospXAEC>B?Imgojplxorwoms[?LosTEYosnitrokNCWhIGnlqoktpvrqrvnsporsrrmonrT>WDZqsqqltktnltsroptprZC[qopnQWZV[[ipmqsmqokptqnnjJFMoXBTopqvrppWBCUoGEfnrssmmorssrknlooqqsknrtb@GEWrjpsoxlnkmrsnsqqouZHZmppmnltrrqmnrsjipsntqsrorf@<\]AYsrrwqnYBDA\oRA[smoonpqsqnvosqttqqsrqsssO@IZlkqsqhunqrnnlrojpl\AVmttnvrkprroqptnoqoqommmopnkHCXH\ukptveC>\C^ka?Rnoprqyppomovplusqnpprpss`AAYthmtojnponppoopoklVB]smjtppkshmqploqqksprnmmrpvr\BADVsorof>BbVG`qlEEmpnqoklopponrjqrnnjlolpkj@C[pvrkokurmVVT[_Y]_\U@\mnvnpstospnosmqpwrqvovqvruxqRF?]ponmK@[T\GY\[KFbpmoplpnonqrnqntklqvqqsnoXEWpmmprrspV@EDBBCD>CDCVlqqmtsootpnmnotnnrsqmtnkmtqqmN?^sqp]DBH?@E=CGE<[ustoqunqsmspqonponqrmitsrVltkunqqoqmXZ\XW]]XTWXpnqnqkmmourolqournmkqnrsmqllqmfVjqnnmX\ZY^VX\\^YrkrpniqrouponnpoluptppnsipnlvsllppmtmtsjkoulnsknkrpponovopsppssoomolrqmtrsmpunmsottpnnqolshrnomruspwnprmplplurnrkmqrqtpmolsprqopotrskornrmqpynlvsorpwqpnjrpolpomrmonpvluqnlppprpqsprrtnrnqtrtuoqprmmrnnknqoqqilpohmvonomspwqpmqqsqhrrnkpnrurjqsmqjnrnqnqlmnqlrsosqoqkinmjrnonvpusmvpsslrnirrnpnqprtrmllotuoppoonnnjvlpnpplqmrqmsntpqrqlpnrntsotsqsymskpnppypopokloupmvkmoosoirqmvvqjrmookurjpisouvupmjnniopputpqnnqplotoooptlomksmopiqrxqtqrtnnkpqlomsvrqpmsrpmopptunpqptlssrppuqlookktpnsrrqlppmspsqqrpopvrurnqqlrnmtrqolnpqtlksrlqlpvvprulvnopvpspsmoolssonqwnoqqtrwnmplpltkpnooprjolmrsipkosnjirunqmmnornsqssttrpspqpsoplqrqtorlitqoplppnppmsnpulkqrnprnomnlptqonslpnmpopvrsqqrtmmpnqroomnrlmoolntnlpptqntlnnorqpnlqoolspprqqnppomstqlplvmspuoronjpvnuuotooroopsoimsqpsstlmllmkupkmnmstouptpqpspnqntmlnpqorovnsrpjtquonvppohkookqtqrnnpolnlkrqvklqhnmqosjsnplmnpjqllsopmluollutnomoqvinvqqoprpumrmosrssqqrpP5 96 64 255
kprurqopqiipsnloltruuoklnqpjqpuqgnortnqpmntjkrkpwootnrqpmouppmtluosonrtnoqqpismnlsnmnmxpssmutuqmlqvpqptrolqmnnsqqsslpurprlmonrluloqrrqllsoslrrmqqomvrlppmppolnqmqovmnirmomtsmprnpprrprnrrmqrsormlurpsnnprurpumrrhpnmnqpkhjqsoonpotttmjvstqsrooqnnpnoprrnmsrnrotrlorrssrromnkutpopqnlqmqlmxqqurpnrtqoopunloptnhttrvrmnsrrnhtpjprspostpupptrpntskspsrroqptoorinuorslrolqoprrrsirkoqkorpnptnmsrnqpsoqprpnqtpnmpunpnwqpuoqqspoppqmpsruqprypospsjpnumpllqqpyutlomrnormssrjturmmompsqnlqrtpoqlrpmnxpkpoorrrrtptplmulpklrnppooqpokrsoqqmtorllrprqorsskqstgqpospqrmprnqsvmpqwjrssqpojloolpqqvqprukkkplqppsvnnpqRW[UX]UWY]\losqj\irtqlpnqopnurkjV[V][[tornVsqoqlkplsmoknqpZkopsmZhrpnvnopoqloproswnlpljskplqptkWG@?AAE@DCDEXmntZAXwruplmptrpwunYB@EFD=ZomUD]nvnrjrupmqjpwNEZrmtVBNmpjmsrmmqpnnmplnoqqtvqqnplmnrqKEVVVYQSWXF[rsqWCXnopprtsprqnoqoX_WYUC\oT?EhtmmommullrqnUGDjppqlKAVrwpounpqmkorpqursujqtkjomqmorhG?Ymsmpm\IVsqmYFWppttpuqhkqpotpnqlo\@XX>FAonlqpvrpxoov\BCPrqqspjBGbnrluutmkmmsrsskrqonospnqqppmq^IBitslt\EYqwpV>Yoquqponnmpspumopso]CYAECNoljmgojplxodJB@drlmoskdCBenitrokopnrvlnlqoktpvrqrvnspor^EGdonr\>Wqpq]D[ltktnltsroptprppqqYCG;PDYqrmpmqsmqobEGDGnnqshoooVBEhvrppropkoorlnrssmmorssrknlooqVFDjrtW@XrmrSC\oxlnkmrsnsqqoupupmZC@SDGlrqmnrsjipoGGSF\orokiqsnoXEKsqnnoonroonosmoonpqsqnvosqttqqREZss]DWvplTDRqhunqrnnlrojplsnmm]GMlEFprroqptnoqNDN@@gopnyupnuruJCSvspkspukrlonoprqyppomovplusqmDCips\FWnptQ@GTjnponppoopokllossV=][CPshmqploqqPFI\AOmrpvrqolqmskKBTiowltvqqrqmpnqoklopponrjqrn[=KolpV>Wppp_E@BVurqmlkrupsvskmrmYIYNFfospnosmq[JGhOBkqvruxqmslrpoeFEXvkrtosrosnpmoplpnonqrnqntkJDgqqsWBZrnpW@ZEEepmmrqoopqkpqpmlZDVGFlotpnmnofAAddDKtnkmtqqmolusqpfDBglmrjptrirustoqunqsmspqoneBGqrmi_FamptTHW\DDhqopsomtsokmotn\A\>KmourolqfJEYmJD[rsmqllqmjmnqnnqZEFgtmnsstpvkrpniqrouponnpoNHZtppn\<Ynlv\?UpU@MitsjkoulnsknkrYCTAZvopsppoLBTmf?FZV^[ompujVoottpnnVBEohrnomruspwnprmplplurnl>@krqtpWBVsprZBE[tQFJornrmqpynlvso\CRDfnjrpolYBLrmXACI?HDWlppYEOqsprrtZGAZtrtuoqprmmrnnknqoqqilZBJmvonoWFZwqpVDDFMZKESkpnrurjqsmqjXEAInqlmnqln\ksqkZURS@CnnonrIHXmvpeO?EQerrnpnqprtrmllotuoppooGAcjvlpnZCVqmr[@]JGCTGDWpnrntsotsqsc@FNpnppypopokloupma>BfosoirhBIalME@KakurjpisouvupmjnniopputaDLnqplotYBYptlY@UsYDC>DEjqtqrtnnkpqVB@bvrqpmsrpmopptu`CDbtlssrppgD?DB@WtpnsrrqlppmspsqqrpopvrurMD^lrnmtrZBUnpq]?TsrgT?CIKgrulvnopvp\CFhoolssonqwnoqqkGJYmplpltkp`KBCUeolmrsipkosnjirunqmmnornshFGstrpspq[FZplq]D_orlifMBCElpnppmsnp`?GqrnprnomnlptqkGFQpnmpopvnVDDNGFipnqroomnrlmoolntnlpptqntUAUorqpnlqXBUspp[DZnppoms`F?YlvmspuorXASpvnuuotooroop\BHmsqpsstlV??@>HCTmnmstouptpqpspnqntmlnpqonXrnsrpjtqqXjvppkQgookqtqriWlolnlkrqvgUmhnmqosjsnplmnlSmllsopmlukUV^]XXioqvinvqqoprpumrmosrssqqrpqxunrqpkntnpkqurromhormoqkuqqrrpmntplpjqqmitmsqirsmolrkmrsnwrspnqupspqotpqtloopoqnptorlpoqvnonljqoosmqnpkommlvuuttmmvrpolnskppqsxpqmmjpvnonmqspmroqlnspqormptoopusunqtpnroqoosusplnonmrrsttslqnpoosqumplrnmtrslnlsmpksqonrropnykspokpmkoxmslssoswrurlpmqvmoqmlonroousqoqqosurgoqsmspkporopupnopopsonunrrnqlttmosorsjknolqktnqoiuomrsrlosppnsnosookpnnmonlopqjoknsonotopqljsomoossunlrkuoosnrqvnomomoolsmuwpkpooqlprpoqnlltusnolpnnlqopsqmprpsjmnmoprtjqsrtpppqtowqrsrnnpporqppjpqlovtsonnsjnuqurksvqpvsljooplqsquorqoipjmmvomkgpnloqsqnopqtnqpprpopmpspsqrrsnqvoopoqoqpsmiksqopotpnrvsvpptprnqmsrpqpqppmmnmprgspsnnprpnnnqotqqtsqpsmooqpskxnnolsnsrjomprrqxnrpwroqqtspjqnpqsmrqqnrrltqrpvroorppnkvrnoXqlxmsqonrsnmspmZVYR\[gnnknZnrooWooqnprquppsmvsqptnsgWnrlknnonooVootvmoquoqnqsmnopupsoksumnrrpoYDXnpothppnkmwls\AB?<AAXupoZE[prWIMqwtkolopmsyoqsjton[BWkkwqmrpo^:[nopoprpwrnporomjunmononrromtoV@`qtposrpmssqumhCCV[ZUmliqZDWjlrFDWpnlonnprpqnprprqrSGVqpqknpmreDLrqnltuppmmrooqotopsrnqstktpisVC\qsnpronjnnmopqMEcwrmosyrQCauuqeGCXnjlpmpprortmplnoXAXsppnqmorrACjmrnloprnlrnrmsrsqnmuqjkpqomqXCZplorqsqpnnsqlr_FKmonknsn`>VmptmbA>alpmolosmkpqttptYHUprqtlrmmtQA`kolnqrrrqsqoulppmolpsososlppVD\snnrjqsorutospkLDertpnrmWGYprroj[DDiqlompwuhsoqqor]DYkjrssrspgYEQorpqnrpmrpmsnqhqrposqrsmXY\SZK\projqoqqlmnnpspV=SssrnosVCYlmjqpnSIGosrvrnkkrrspqmU?TvmsprltpjjCFonspmtmuoonnslrnolrqpqo_C??E@HXvmpqsqoposjnnqmfGBljvrpsYG^tpqqnprIGYoormxkpluqqrlVCVnnnmpsoomoI=jmruroronprmokklprppsrldACY[SE[pqooqqytrlpolrprTAWlnouoYA\oolurnWCFmkspqpnnmqsrrqW@\smuqptlrmsUCZkqrwsoopqqtrrnhqnqsqlsoRB\rZAXpmqnpoqpjpppnqongEHnrrrkSB]mqqrr_DIhqnlsqnplsppslmY=[ojysktoqujd<LoksmpnnkrklolnnqmmnqpqocEPqVA^opopoulsnuqsnooxrJF^jotoXAXlukh[AGapkjnqtqpxnnjumoXCVptprrqmnpmjCAmptjrmmlrnpqmqqumsokrsloMDf[BXtqoqornlnqkilooks[GMpknqaIYqmpgHA^rtsrvruvqmnompkrYC[qumnrqqmmspMD`mqojvpsqrtqqqllmomrmtnp_COZC\ooooqnloqmntmklnnnCCdmsnZA[[bXLDNlornoksshpmxnZnnjZCZotnnjpnkmYtZ@Rqonjpnqpmwmpnlrqnorqonqk@B[BWnopqlppppnnjmsmsmoS@TkonWG?K>>EPkwsmppoonrlotUBJnrXDXrripkonrNBYfBNglunomlqmsnstrusrmpspqnmRJ[FSpprsqrkrjplolpostpZBYskviZ]ZXYVorsnlosostoutsmCGTo_C]pkqnqrsVA<YqHBluprnvsnoppqkmjnoroqmsor_ELCZurnrrquqqnsmpqlsop^H^qlroqsospumturskojppssqqojF@]ZB[stmqon_HFGaoXA^qlpotqmslonpqrovoronqqtrQCH]quqorrjpqrssrnoqtvUBYulkqipuqppmqqmqrqsmpmrpqsl_BCYDZproviaBCZ?UscCTlnrqkwrnrmqooukpovsmqrom\EHZqtjunrppmposjmqqmnWC[quuopkrjpqjropsipqpptopqpmoYCCCXnvrsaKD]]CUllEFmoorpusplromnrqpmmomonmqnID\pnpmtoopl[Y[X[V`Y]W=ZomvrpqhuopjkqluoqnnsorqnptrlV?G]mromK@YXWEX[TLEetvrmmsppmpntkpootoosjnprWC]qmrqmsqjZ@DDHE>?FAFC[tqpqsrrroqpsrkpqnnpronqmmrpsmIBYqtr\ABFDBG?>EDBZoshppnrtojmqpnmptnrppnosnXonttppmwnk]\[Y_XZZWYYnotvhsokotsuimmonkqnmoknrmplrng]hoqol[`WZ_X_\\XUgtnrsrhnssnnrospqnpmotmrtsmlnjurpprpposrrqnoourspprsnnmpopqqnqkjooqrtorppsswqsopqompoqnnssootrmltmnlluqpponqrspoolmnonlllpqnnvnpppsnpmppnnsqklumnmosnrrptqrquojotoostvqorpmqqqsuqnnujoswtoqnrspuunrsqpnlmmrmqtproopomnnlsnnpiopqpropqqjokqouqmoplqotrumopolplontpkpnlqmynonrrppsrmqhpqrornsosnlwmwpuusnnrutksrqorrxpvtsspnlxqlsrnrqopvmmosqsptnlqrmqosquqoqqknutsntrmqrqpsqrorrvllrpkopppjtoplqkoqnrjqoprrmrsqntqpnmsmlqkrmsrsonrkiststoqposrrnomyprnosmnooslprqroostrxsppmqrupnmlxtuqqsirpolrvmonnousknpqqkppslsqtnrrpqpnqrtmpqpqvoqrnpnknpnqmqqsuprnqqrsloqmoojortsjpnpropjvkmqonmoqnooropumpoovrtmrojmlupmqrmrkoqnrnrksqtpiqnmtlruqrmplrntsnpmnnopropsriqqmnmmqqrpioqqupklpoirmvunuqnuokknrlpmqpompnoomomolnqnqqqjnuinmoqtoqnsonrrlqsrooqpmnjrqlpnkoxooqqrtsrsoptonponmnroppoprmqhsrtgnspntuknsvsnlsnmnpthqpqpkqompnqunmmiotxnstopqstvmrrwqrrsosmnnsrptjqntupqpptlssrqpsrjqqtomuqrtnqptnqsoqrssjpqqnrnnsonsP5 96 64 255
poqnrqlloskppntnkpppmnnpnmsuknqsqqpllvonmssmomqsvrlqqsoqqslrjvqotnspmqnltmsovsqqptolpoqmpklqppsnuhrnromlmsirsqohmpsnploorsurolpnostsvopnnlonmkpnmqskrooqspprtslqmnqnsjsqnpsqqmhkknsqqripqoiljlqrqoqosqqonumlllsomopwqrutnrrupjiinqqqlppmnnoquluqonkvnspthoqoootsqnlooosornpopvlopnronnnoovplqpojiwjupsnsorooosrppqsppqrkptppopnpnrppppsmrtnqoqpnokprmvsmqnpnpsnktnnsmkoqnpqxrlonmnnsunrrssqqmnmooqmiwmrrqotopnlklprprnqqtpmuptppjoprqsllmnpmtnnvpqoussrolumomnqkujspsuoutktosonsmusvijpokmnluusrlmtqptrspolrplqmqppnkroprlrqqrropnqrooqrprppoklqrnmrrrrlpnupqrnnqstrluoqlponqnunslmturlurssonprprvqoirkWYZ[[TWXZXVrrmnn[psqvpsqmupoumvrXV]YYXlqwmWqmoqrouktmstntmWlsovjZkpqlnpvmsposmpmvtnqpsppqnoosrmZFC>G@EFECCHSwonVBWnpsnmmmnponmo[BAE@BG[ilQB\tqotjmnooqpsqSE[rmnbBQtnlnpjssulrspplrqprwrpqmqxqwopJDQR`Y\[R]DXnmm_?ZoqoslprlprsnngZ[Y\[C^nUFLfrirusqvoprrqVAAiljniI@UjoqnoopsjssrounuqltoinrprnqpneD=^sntrmUDWsosRF[noktospsrpsmonmrunX@R]EFDmmnnrimnjqlrWBFNvoomngF=]trpnpmpmpqxprmttrppwolnormnmucABbrjrqXCYpopXCWmmrooomlnmiqplurrxXBZDGDRtpootnpossrbCCE_nstlonbBEdtomqvmrmqmrqqsqnhlrpmqmksomko[BBgrmoYFYrrsT?[rqqoprpmtmplnnosqpY@@?UGXolqklqssopg@D=JnlutssquSCEemtsrttqkourhnionrpmntqqppmrmoYDIhkn\AUpus]EYmltrutqlrrmosppoqoZ>@VFBlrlpqnrsrkjMBQ?[qnmvuonvsXIIoklnqqosromtmspprmopnpnkqqjppoOAVmsVCVotqYENqrsoomlpnstqnqtrnq[GQc@MtxmrpopnqmKAK?AlooltnlqrnpL?WwsnqnmprqpnjpsmijppqpmoqqtkomCCcwrWHXrqo[F=UjtmssspunnpsrnorqX@[_@QsrqnopwjmSAKXEUprpilrjosnmnKBVmpmnmtlrnpvopnujnuqqqmsusmq^@SosnYB^qntW@@A_stksornonvsmssorYD\LGaoxlmunypVGIlKFbqutpmrlnrqmklFHXtvgppooptmjngmojnpqoimusrrLGgppmYAYrqqXC[F@aolrpwmmnnppqsqt^?[FDpnkyomqicEEbcCLpqqwloustnspnt`D@\nqultoqssmnstoqmnmstjpnpd?GoupqYB\noq[GY\BEhrqpppjmokrpvmmWCcFLroqlrosgB>UnL?]prornsqlmpqsrqrWADgkuqvqpoppjlnknptnptsmspR?ZqqmsVEWnwtZC^qRDHororukpmmtlqtn[BYF[qlotpqnECUudCBW[_Xroopn]kmnotuqSGFhotpmmkiqqqppruklpsmrlmCHjptssaCXoqoZCF]lPFQswoptokpjmnno\FHKaprpumqWJKqs^EAEFCJZomoWERtpmrmmZF>\rhrposjqrnpvposoqmpptYBWrnrllWHRptq^CHDNcJ>QtpwkmplinsruW>HJqqlqohojVgqqoW[ZWBLnptinPGXvjp\O??RhqqqlsqqmmtmnnoqnoqrpsEJeqjpop\;Zkrr[A\J@GKIH_pornqnqppjm]BKStompqolnrnmmplsY@GiumrljdGA\iTC?M`ssqsqorpmqpspsmqomstmqgBMqsponoXB_uqoXDWo[I>HECanqqqsqqnqlZBA`nmqpqpmpnotpomdB>`snqqjumaFDEFA^ukmkunrnoqsvqntlslnoorooOGZrrpnop[AXnlkZ<XnmjR=@?Bkousuomqpm^@CnqprrlonqokmqkfADXjqsnstnp]MHGRnsonqumokiuqnpqmosongortllBGqrtromq^B]prqYEUiqrsbOADHntroonktp\CSpsrmnqlqkmolmiLGSopoooonpSCBJBGktnnqrnospoqpkrolmmromqopXCXnoprssnXDTmmtZDVpsrsmrYGBZkimptttl^ESossrqprpkoonq\HOsjqponktWF@FB=BXpnpnsqyuqhrxpqtsspntropviZfqrtqotonXfsrsqUmlooqtpmkYnpyroqjrpfXlnmlnslmqmosqrn^mnoqvqmlnl[WZX^Wmspoqormimpmpqrkvrpoulmmqsqqqnpnmrqomslosqrlsmrsyqmlolossrnkmpqpqlmoqtrttqqtkqpsmmsrusssmlrmonnutwosoqsmqrnnkqsoootupqokopppqrnnnkrlppolqrmoqnoopprqotptxlsmhkpokptinrqqunjonsutluugkonsopkqqqimoqroqrwqnrqiqoujvnurpsrstrqrlnmspqqppuuhoqomqnqppprppopmtqoousqqqmxowolsmkvsvospjnsrntprnrowhsnnqpslsppvmprtotomssmnmquqooimnourolqoloqnmloqoonrtpmtnlssyrnnqrnornqowllooosqrrnnrqoovronuqpoqnxuonnuqksruwppnspmusmmqrkiqtppksoptmqrprmmnpimlmqkrstqosjssmpmlnploolqntspptqttsukrpoounllilqmmsrtpkroqmqstoprsotqnutnrnqrwtplpqnrrorqjqqpprqpjsrsqqsoqmqsttjoposptoppruqmxmqnqpvrppsqslrqtolmmqjpkkrspjjoqkpsostptqkmtmmooisposmoqosslsroolorlpvpupmlqnossturstpwqonprsgqiqsnsqtlqqinnommpqsmrmttppppwuooponoshpspqrsvqromotprol^qkvoprnqutmopmn]UW[XVlsrkkZnsmoSkjvnnpnpsroqlmosltol[gmlinorsqmWknopprooqtqnorqvtspqpnnprrponpSBXorippqtnrrsxpZJD?FB?ZnrpZBZrm^COqqkpsqqlkpronomnosVA]mltoumvm_BVrorrpnqlqvsonmspmuprqquqqovoo[G^roimosqjopqrodAF\\_[iopn[CZtpeLDUglisrmqlsoppuitto^?[ppqqooqoeCNmklmmqpooumpspspsnqokpqmnmqopW=YprtlppkxolpsrrOE]lmpgrpj^@TusphEBZqrpssrnwqmmornnnZ@WnormlstwuBFqllokiqtoltwqnulqrrkptpkonosn]@[nmqqsumogxnpqt_BQtqjrnrn[C\pkkqdIE_nloomqopmovoqrlU?[okplrnqovPFbppskqpmpqjnntplotortqrpsinjoYEYlusspnjqmrlquqsHAhnropnl[@Ynnvrm[CJdurmsojromnppss]D[pnspoqpip[EVqttqprnlomqtoiqtrotkpmqnZ[YT^HTmorsmlnnmoykqqo_ENlpoqrlUBZjpnrnnTEGhlnmprotqoopsk]B\rktrsmtnslDHrpolrootnyupjlsqxsornnq`@@AA@FWsnqopnlqpnoqmnok>DemrrtrZ?ZqpijlrnPDUpntoppojlstyrV?VnnkssollprICiroorrskqpqqmqppnppwrpoeCBW\WIUnmopttlirsupvqqoR@[nopqoZ@ZsropksUGHntmsmhtrsppsmq\CVrqlomotoqsSEYpkumsqpsqossmkoqmknuptnL=`qYE\rnmmronmornosppseAIppnor\CVprnus\@DerprmrsoqstrpmqYGWksotltvqnm_ENoorquoomnnmonpsopqunjsscEMqVA_pornprljomosnklqyO:_jmtv\D\nvsmaD@borlrnnoltsmomol[DXopqoomqtisoGDiqlsqmrnorqlposwokmnmnukKCg]DWlrrplqirooqklnmmt[EQsqprZ?YknogJ?Xpomlqmqqspqonqrx]EVrroponprmssL@`pnpqpgnrktnmqpolprqspokZ@OVE[noromnrtjsqqmpmoopDFdmkpZAZaX]IEVosrnqnrlvmspnZptnXDYtntsroorl`oV?RpolppnpkpjqkmpklmtjnnknfGF`CWqoqokjrlpokqrrvnnlRI\pmsYCEBGB?MkmlhqruswkmloY@MluWI]rnsmknnvODYfBJmoolrnmnqoslsqnspjoonnupSBZC^rtpkqnnnmmnqloiqrn[A[ypogS[XVZZmrjpkjqonqisqprMERs^CTrnqnrouVFEWnC@gknnnpqoomlorqqrppqlprmlfIHBWploqkoksroqprqnrlp]F]nlsouprpppsqurponmupqpmnllJ?[YC]npmupp[?H>[uTIWpokpsmmnqtpsqptupqulpmlmOD@\qnmqntuqrtkopoptts[D^oirssosqtoornqronpuunlspqmdGCUG[pnokmeC<[AYk\GUnosnspjtonnqunosporussst^CESpsqqjpoopnqqqpnpjn\CYtmrmsnoqlwnquqnononsqspkrwm\FAB_pppogFB`\?_pl<DqqnnqqsprkqrnstsmosqnnoprGE`prssovqqeWWVWZUVX\UFUvwnrptporwonsrnpopuorqpqrqpuXDAYqrugI?^YXC\VZHCjonmsmoomppsqjnqntnpurrnpTEZpornqvqp[BBABC@DDDA>\popntqrpqqolvswqqnrlpotskrotpRCYruk\DBBCF=BDDFG_jtrynnsrnpqmourpqrnsqnounWlmprrnmpnm[\VZ[ZY\[WRkqtmrxppoqpnrlomplpolppjsvlrmnj[mpnni]ZYY[]XVZUUhpropnsrpqtrsnvqnsgsqopmsomumpjlooosonulmlqonwoqhquqtmqolpqqnosmmqponpnpnnqrrrlvqpoptspoqonqmovrmrmoqmvlqrlottnrrpsnnmrqqmvokpnlqtvrsprnloormooqsupptnqjummsqrrpsqqrotopqqnorioouorpprsrsslrwtoovmonpprsjqpqmqnnopopwlstkmjqslnopnrqtrkrmpriosnlnwqsooppnqpqtijqrkproppqvpppupjpltpuqnppjooopprqnqqnkootsqonrtrvppomnqpqsnrqjqommornquposnlqnqostmropurslrtriopoopropjsnnmlrqqllklusrqoprmmonmppmnspqrnoqsuooopqqmtqitoqpqnpnpporpmromnntstjpsroqwnqonnmkrluoonsmnonnqtoumrnqosoqknokqprptrqvqsrrnlstrslntqplomoksoroqsoktlnvrmrmnoojppnqsprrnqppptqponqpomrqlqsmnptqooqpsouoltruoksrtmqmppostsprwpkinnqnsntmqpqlqqpojsqtqgosuopnplsmsponunoqkurpnnporlsjrsjsrpnpopoollqompqrormmrsmqrpnqprlqsurnptpttqmpuslqsplptpunupqkqnsnroqsoopmjqstwopkosrnppopkmuqpulnostnlkoqrourrnsponurqkrstmrpoovqusmmqoqqnqnorwrolomlrqnrjrorlmtnlpplmjqsnqltopopnopqnpppopoqkmsnqtqoprsjrnsmspoulputstpjosoorqsnrqnonnlrmnqrnknstP5 96 64 255
sllmnpmtnnvpqoussrolumomnqkujspsuoutktosonsmusvijpokmnluusrlmtqptrspolrplqmqppnkroprlrqqrropnqrooqrprppoklqrnmrrrrlpnupqrnnqstrluoqlponqnunslmturlurssonprprvqoironoqrqkmoqnmvrmnrrtsqvpsqmupoumvvoltpoopqwqnumoqrouktmstntqnpsovnqopqlnpvmsposmpmvtnqpsppqnoosrmqspktmrsrppujwonmonnpsnmmmnponmoronrmotrilrostqotjmnooqpsqtrrrmnyortnlnpjssulrspplrqprwrpqmqxqwotqqlivprrisqmnmmtlooqoslprlprsnnkqqpsqpsnpsyrrirusqvoprrqqnnrljnmpmpjoqnoopsjssrounuqltoinrprnqpnnojssntrmlqnsosisrnoktospsrpsmonmrunomirrspmmnnrimnjqlrlosovoomnpqjrtrpnpmpmpqxprmttrppwolnormnmuqnoprjrqnpopopnpmmmrooomlnmiqplurrxjXZZ][X^YXY]jposo[lpprnnstlonporn]YVZ`Vnmqi[mqsqnhlrpmqmkskVgopoiYnmoosorrsjlqrqqoprpmtmplnnosqpX@>?EG?B?D>?ZssoYCTqjqnlutssquhpYA@GFEG]qkNH[hnionrpmntqqpO@[motZCKknrnkpustrpmltrutqlrrmosppoqolD@VWY[\UY[A]srkYGZolqqnmvuonvssrY]TUXD\oXEBatmspprmopnpnPDDappolG@RslplotqproqrsoomlpnstqnqtrnqrkG@XrtxmrYBYnqmUAUlnrooltnlqrnpmlxwsWDWXCEEpnjpsmijppqpXBDPtkonogAJ]nuorqorsjpjtmssspunnpsrnorqomdG@^srqnYCajmnXEXrsprpilrjosnmrroqmZ@X@G?UnpvopnujnuqcD@FfsmqqmtaFA`osqntnmkntstksornonvsmssornqqYGDfxlm_Acpkt^H\smqutpmrlnrqmkuqum^I<CSB[ptmjngmojngFB<Fusrrntvp[@EeprqqnpqsmoolrpwmmnnppqsqtulrsVFGgyoWDSqrrYEYnpqqwloustnspntnqmTADZDGiqssmnstoqiG@UGTpnpolnoupVAHmnoqrtpqopqrqpppjmokrpvmmlpxsnQBZlrYFZmkjW@KpprornsqlmpqsrqrlnXCJkDQqpoppjlnknOGMCGmmspplpqqmsLEMnwtqpuqmqosrorukpmmtlqtnrotsoE?ftpZEUppuVCASruovooprtomnotuqn]@UZGUmmkiqqqppWHDVCUmrlspupptsssIATqoqpqqlqsrswoptokpjmnnorsmxXCQpum\Ablqs^ECE^pwqomonrstpmrmmn\>^P;dposjqrnpaCDjHDbpptoournrllml=C_qupuqrqqkltpwkmplinsrumkurOD]qohXAVkqq]A[DEasrptirwtsvjpjslUBUDDnlsqqmmt_AAabAMqrpslwpqjpoprhb>EdqnrnmthtutpornqnqppjmsoxeGHmpqoWA]nmmY?\Y@GiumrljmrnqnqplqYF^DQqorpmqpjEFXqN@`tmqvooqspononou`DDeqmootksrponqqqsqqnqlponSAWqpqpVCWotpX@[oPALjqqjumosqpslruT@PHYrnoqsvmGGQscACX[YXltmrnYjoprnonQ>JeonmoojmlmtousuomqpmumjFDjrrloXDYkmqTBA]mIDRnstnpkqutossoXDP@ekiuqnpZ@NsoW:BEG?HXsrr]ENmqsorp^FA[jiqrspsnqortroonktpqpaCUrmnql[>WolmVFGAKbHBTontppononotnXDEFospoqpknXhmmnXWZTCHlqnolKFXnoq]I@GTmmpsrsmrmroqkimptttlurCBhsrqprZ>Yonq]HZO=DSDAVtnsmsojoopnZAFTyuqhrxpqtsspntrZCKdqjqrthDGZmR=FNeulqlooqtpmpprpyroqjrpj`CLmlnslm[@Ysqr\H[n[FIF@?`prmqotnqspYDBamimpmpqrkvrpou^@@csqqqnpn_EDD@HXosqrlsmrsyqmlolossrnkmpqODYmoqtrt]DZtkqYFVmsmXFFFBcrmonnutwo\BDnmqrnnkqsoootugFBVopppqrnn`GE?SkolqrmoqnoopprqotptxlsmhkgB?otinrqq`AUons`GWuugkaJFBIgqqqimoqrZDNwqnrqiqoujvnunIFWstrqrlniVCDMCIquhoqomqnqppprppopmtqoousZDXmxowolsV>_svo\CSnsrntp^CEXwhsnnqpsUFYpvmprtotomssmW@Puqooimno^EB?DB?XqnmloqoonrtpmtnlssyrnnqrjXnnqowllokXoqrrjWnqoovronpZloqnxuonnqZgsruwppnspmusmiZnkiqtppkskY^VZ\YnmmnpimlmqkrstqosjssmpmlnploolqntspptqttsukrpoounllilqmmsrtpkroqmqstoprsotqnutnrnqrwtplpqnrrorqjqqpprqpjsrsqqsoqmqsttjoposptoppruqmxmqnqpvrppsqslrqtolmmqjpkkrspjjoqkpsostptqkmtmmooisposmoqosslsroolorlpvpupmlqnossturstpwqonprsgqiqsnsqtlqqinnommpqsmrmttppppwuooponoshpspqrsvqromotpropuukvoprnqutmopmrtknrnmpsrkoqrsmsjojvnnpnpsroqlmosltoprkmlinorsqqnonopprooqtqnorqvtspqpnnprrponpjooorippqtnrrsxpqwqlsolqnrpqoqrmuppqqkpsqqlkpronomnosmntmltoumvmvomrorrpnqlqvsonmspmuprqquqqovooptsroimosqjopqromnrssurmopnppotpisqpglisrmqlsoppuittotlqppqqooqoqprmklmmqpooumpspspsnqokpqmnmqopnjpprtlppkxolpsrrprplmpgrpjumkuspqpooqrpssrnwqmmornnnqmnnormlstwunsvllokiqtoltwqnulqrrkptpkonosnsmqnmqqsumogxnpqtnostqjrnrnqprpkkqrvriWhoomqopmovoqrlhU\XTZUnnqorVospl\gqpmpqjnntplotortqrl\enjooroluo\lnjqmrlquqsonsnropnlqmonnvrmpp^@^rmsojromnppss\DDCAFCXqpiYB[sq]GPprnlomqtoiqtrotkpmZEZqpkuukmo[FVlnnmoykqqourllpoqrlloqjpnrnno]AWlnmprotqoopskkBG[T^[omtn^E\prlH?Wootnyupjlsqxsornn[JWmnnmsnsneBLnlqpnoqmnoqkqkmrrtroloqpijlrnZDUpntoppojlstyrmK@[nkssollYEWpsrfDE]skqpqqmqppnppwrpXAYnnsnvlnmoDGolirsupvqqopmqnopqoqmqsropksp^B\tmsmhtrsppsmqsa@Pqlomoto[FXrnpkg@Fcpsqossmkoqmknup]AVjsqorrrnmPE^nmornosppspnpppnorrplprnusqmYA\prmrsoqstrpmqptG>hotltvqX@Wrpoor\HDfmnnmonpsopqunj]F\roqmnvporZCUljomosnklqyqgnjmtvrqrnvoVYZVYB[lrnnoltsmomolqqXBRqoomqtRF[tqlqlsV@KjorqlposwokmnmWHTrprtqnlrrj?IirooqklnmmtnrrsqprqlpknXCH?@CBVlqmqqspqonqrxtrgEEiponprXF^nmnpnpqO:WrktnmqpolprqsYBTpmmmrrnoroHAhtjsqqmpmooqpsmmkponpxojCFZX\EWqnrlvmsprqttnoqpVA^sroorYJ\klmpolUCGlkpjqkmpklmtjnW>WltswpnqoqoP=]lpokqrrvnnlkvspmspprotoKAXmV;[ruswkmlopmnlunvtgALmknnvZDZpoomoZ?GemnqoslsqnspjooWA^pqopptrtpkcALnmmnqloiqrnqnqypokjqompbDPjY>SqonqisqpvtrmsupkrLD_rouq]EWnkmm]AA`pqoomlorqqrppqlZEWlqvoomploqhB>proqprqnrlpsssnlsouprpppLDj[CXnmupqpmnluulpopsn]@Tpppl\>ZuqvbEBVpsmmnqtpsqptupquUCVlmqqmrqnmqnRHcrtkopopttsrquoirssosqtoYEPZEXnpuunlspqmrtpktqpmC>dspi]AZTV^KATsnspjtonnqunk\lor^F\stqprjpsmZf[BTpnqqqpnpjnrpotmrmsnoqlwhDHZAXnonsqspkrwmqslovppWBYqou[?HCD<CPqnnqqsprkqrns]FLosZAWopssruprRFXlDLinmmnplloskskvwnrptporwoPF\AZopuorqpqrqpusqnnqr_>ZlypjY\VZVYronmsmoomppsqjjJAYnYH[rnpmrqpTEA[vICloonopmqqqnkspopntqrpqqoaILJ[qnrlpotskrotpsppruUF[oopsjoqqstvjtrynnsrnpqmouiED]XF[nournpXCGEXmSA]rrmqqqosrmioqtmrxppoqpnrJB@ZlpolppjsvlrmnnrqpnW@]pppqtnmqkllpropnsrpqtrsnvq`F:]DYpmsomg@CS?Xo^FRnulmlqonwoqhquqtmqolpqqn\F@VqponpnpnnqrrrlvqpoZG]poqonqmovrmrmoqmvlqrlottnrr[FCAVrqqmmD>[X?[tqEGprnloormooqsupptnqjummsqqFC^qqrotopqmWY[RYX_X[ZC\srsslrwtoovmonpprsjqpqmqnnopTCJWstkiCDXUXBZW[MGfkrmpriosnlnwqsooppnqpqtiQD[kproppqvYCCHC=C?GCHDWppjooopprqnqqnkootsqonrtrvppoLAZpqsWED=DB@@BEAD^posnlqnqostmropurslrtriolXkpropjsnniU\ZZVUUU^][moprmmonmppmnspqrnoqsuooopqqmtmRpoqpmWZWYZX\YV\XinntstjpsroqwnqonnmkrluoonsmnonnqtoumrnqosoqknokqprptrqvqsrrnlstrslntqplomoksoroqsoktlnvrmrmnoojppnqsprrnqppptqponqpomrqlqsmnptqooqpsouoltruoksrtmqmppostsprwpkinnqnsntmqpqlqqpojsqtqgosuopnplsmsponunoqkurpnnporlsjrsjsrpnpopoollqompqrormmrsmqrpnqprlqsurnptpttqmpuslqsplptpunupqkqnsnroqsoopmjqstwopkosrnppopkmuqpulnostnlkoqrourrnsponurqkrstmrpoovqusmmqoqqnqnorwrolomlrqnrjrorlmtnlpplmjqsnqltopopnopqnpppopoqkmsnqtqoprsjrnsmspoulputstpjosoorqsnrqnonnlrmnqrnknsttjsoplkonqrskosljqvpqpnroonspoprqnqnmsqqrpilvjppnpptjnlnlolpoqlnusomprlonlnuttntltronqvrotvsluqooqonmrqijommqrnltsmssonosmrropuotvqsrplkipmpnlsroojnponqqpvoprroousipqrrmrqnopomppnplolqnntomonsoniqspjrvnnmnqjqspprjrpqotnkrjltlmjmnnorotoppqvqlswmujormolkttprtsssmruposmnprrsoronkspuprqqonnkvnutpprlnmntomrqnsmrshusnmnsqqlsmoqxtllovpmppnslsqpnklmspqpnmprtkoqrnoroqmovtqopqqqqqqktkiosnqponlpsollnoipnrnnmrrplnljvqqmpojqmslsmpP5 96 64 255
rqquqqovooptsroimosqjopqromnrssurmopnppotpisqpglisrmqlsoppuittotlqppqqooqoqprmklmmqpooumpspspsnqokpqmnmqopnjpprtlppkxolpsrrprplmpgrpjumkuspqpooqrpssrnwqmmornnnqmnnormlstwunsvllokiqtoltwqnulqrrkptpkonosnsmqnmqqsumogxnpqtnostqjrnrnqprpkkqrvrmnloomqopmovoqrlllrokplrnqovmssppskqpmpqjnntplotortqrpsinjoorolusspnjqmrlquqsonsnropnlqmonnvrmppumurmsojromnppsssqqpnspoqpiporsqttqprnlomqtoiqtrotkpmqrqqpkuukmorsmlnnmoykqqourllpoqrlloqjpnrnnornllnmprotqoopsktosrktrsmtnsrqprpolrootnyupjlsqxsornnqwmmnnmsnsnqopnlqpnoqmnoqkqkmrrtroloqpijlrnqqlpntoppojlstyrmlmnnkssollprnpsroorrskqpqqmqppnppwrponpnnsnvlnmopttlirsupvqqopmqnopqoqmqsropksptortmsmhtrsppsmqspmrqlomotoqsnrnpkumsqpsqossmkoqmknuptnmf\[X[\[XVV\XjmorjXoppspnpppnorrphY\W^]ZionnYnmrsoqstrpmqptjTootlp_mnmmrpoorquoomnnmonpsopqunjssr[BD@AICBEACEUjomXFWklqyqgnjmtvrq[AIF@BDVpoQ?[nnoltsmomolqqMBYqooVDSisrtqlqlsqmrnorqlposwokmnmnuknIEYZXU\[YVDTroo\>WnmmtnrrsqprqllTXXY_?XpT@?emqqspqonqrxtW@EiopojIERssnmnpnpqpgnrktnmqpolprqspokpdB@]rnoroVA[tjsZDVpmooqpsmmkponpxosp[DX^EAEnrlvmsprqttnZDCSntsrofGCbsklmpolppnpkpjqkmpklmtjnnknlteJC`qoqoU=\lpoUD\rvnnlkvspmspprotolX>W?;DUuswkmlopmnlgAIGcnsmknnhCDbpoomoolrnmnqoslsqnspjoonnupqo[CIitpk[AXnmmXDVoiqrnqnqypokjqompq[E?CN=]onqisqpvtrdHHCDrnqnrouq^EBekmmknnnpqoomlorqqrppqlprmlqvoT@IhoqUBUsroZC[qnrlpsssnlsouprppp]DHWHBhmupqpmnluqECQC]npmuppplsPDNmvkpokpsmmnqtpsqptupqulpmlmqqmQDWmqXG_qrtTBOopttsrquoirssosqtoXEMgEJnpuunlspqmQGO>GkpnokmspirnO>Ltrnosnspjtonnqunosporussstqpq>CjqqSCXopnZDDUnpjnrpotmrmsnoqlwWD^\ATnonsqspkr\@J]?QvpppopqourlqIDNpqqnnqqsprkqrnstsmosqnnopss_HOrssZI\qinV@CCWloskskvwnrptporwZA^PAbopuorqpq]DElLDcnqrukplypnprdF?[vonmsmoomppsqjnqntnpurrnpmPDaornZIZproYAYC@cqqnkspopntqrpqqX?_FJnqnrlpote>EaeCQppruksqoopsjoqcFGhjtrynnsrnpqmourpqrnsqnougAImprrY@[nqr[@Z\DDjrmioqtmrxppoqpYEWBKplpolppaHIWrLA[rqpnnmtpppqtnmqV?AgropnsrpqtrsnvqnsgsqopmsQ@_mpjlXBXson^?VlVBGsoqhquqtmqolpqZATFXmqponpjIASqiEFU_[YkptslXmonqmovW@Kioqmvlqrlottnrrpsnnmrqk@Iikpnl[G`rsp[AA[oQ@Noqsupptnqjumm]DMEfsqqrotXCPqnXE<BBHB[ppr\ERslrwto[K@XnpprsjqpqmqnnopopwlstU@LqslnoZA\qtrTE@CN[HFSlnwqsooppnqp[G<BqrkproplZrppl^ZSU?MluqnlI=ToopbNDATmnkootsqonrtrvppomnqpqLAgqjqomWB\nquZB]J?DQFB^tmropurslrt\<BSoopropjsnnmlrqqW?@cusrqogG@XjQ@CL_nspqrnoqsuooopqqmtqitobCOnpnppo\CWromXA^s`?CHEBcwnqonnmkrl_BB]smnonnqtoumrnqaFBcknokqprbGEFIF_rrnlstrslntqplomoksoroqsN>alnvrmrVAXojpYAZspmUADCEgtqponqpom[D?lsmnptqooqpsoufAG]uoksrtmq_LCBVosprwpkinnqnsntmqpqlqqpojjDHpgosuopYCWsms[BYunoq]QECGjporlsjrsUFNpnpopoollqompmKBWmmrsmqrlQDCN?JournptpttqmpuslqsplptpunuYDRqnsnroq\BXpmjZF]wopkos^CCYopkmuqpuUAXstnlkoqrourrn\CNnurqkrstVECBBID^smmqoqqnqnorwrolomlrqnrjnXnlmtnlpphVfqsnmUpopopnoplWlppopoqkmoWmtqoprsjrnsmspk^hputstpjooXY[Z]WnqnonnlrmnqrnknsttjsoplkonqrskosljqvpqpnroonspoprqnqnmsqqrpilvjppnpptjnlnlolpoqlnusomprlonlnuttntltronqvrotvsluqooqonmrqijommqrnltsmssonosmrropuotvqsrplkipmpnlsroojnponqqpvoprroousipqrrmrqnopomppnplolqnntomonsoniqspjrvnnmnqjqspprjrpqotnkrjltlmjmnnorotoppqvqlswmujormolkttprtsssmruposmnprrsoronkspuprqqonnkvnutpprlnmntomrqnsmrshusnmnsqqlsmoqxtllovpmppnslsqpnklmspqpnmprtkoqrnoroqmovtqopqqqqqqktkiosnqponlpsollnoipnrnnmrrplnljvqqmpojqmslsmpqrvrsjprlmssrpmtmnsptrkqpluosnpsqrqprmmtrhkosqosqnpnqpwqvqopoprsrrspopyklpommonvollromnskorsnsvsrrnyqsmsomrnqrsrmqonpooqoojrpqikpqlpmroxompmrqonrrqokssquknipntpkplpqqtsqnmnnqhptlvlnstqnpnroqotkrnpnorrnrntosqpoqnsmposmqtnjwrnmsrqtqgqmnnpmsrloplnnopmooltklrwpknnpupojXfhortrqoptmqtomZ[X]_WhmjsqZkorp^ltsiprtlrxprtqpponopXltnpsmpqnkVitqmmklpqsploopqmsmqomsqisopppXCVpntopomsnorrpY?@ABBEVsoxWEYpoZAVvppwnmtsvlqqtnrqlt\DUrpnrompoSFWlsiopjqqqmrpsktntunopusrqtoqqXC[nplrrmsplvmklfACXW\Yjmoq[G^rtjHHStoopprropplnrqnnkWIXoltplktmgJQmopnrlolnlrrssrpoonimhuivirot\CXrnmnmnrjnpuqlpNB]trtrour\BYkumcFF]utqoopvprprqqtjoXDYponnqplqoFDgrqpnplnnrquuulrsvrrpnooqnnrq\A^sosjqtlltiqqpo^APrqntmkrXHZsqmncCGasnqkopqqtroroqqUAWlrqqpjjmoTF\opqppqsuporxqjqopoopomprltlqZGXqsvtloppmoslmlnE>`pqrpmqXC_nrqkn[H<hrorrroqmqloqtnXCYnlnmonvlr`DRmoppknrvnosqpgpukvnmmspkY^Z[Z@Yoqsvspnqposonqs\GQptqqoqVG^nmonuhVCFmjrmppjpotrmooTDQvtotootosm>HoqtoomspkprmlpqsmpsorntY>@BGFFPorqknrsqpnmosonqDDjnnuno\G_mlmoonlNI]nnvtprmrrqtrrQ@\rtqprppnqpLAcmrpsvmsutkrtplqolvsonlhA?UUVDZrsqnqltsoqmlpmomR?\tqmnp[ASnupkqoYDGppoqmsipqmmlluWC^uqqkonqnqmOA[rooqmnlntntnmvqnlorouorPA`q]AZtmktunppurqrumusaCHnumjl[A\pnspt^G?jmnorqqptukrjop]BXrtsoqutqspcDNjrlrlqjnmuqqpqqnmurrnrwd?Mn]AYnqnlrpqqqqrmrlkrnKDbnrkwZBWiqsn\EFcllmtskqqsqlpsoqUCYtirmtjoonsm=FjotultmqnptoornktosnvqomJAgUE\ptoooqqqonosuqoqr_AMlnqpWD^mmujHG_ovoiqnlkmlqsquqpX?VrrlrqnolmxpSD^snqqqokroqsutnqmpsuokqtW>T[A[qqonnqvornsrpnlonqBEgxpmZCWWWWF@UpmpplulotpstkSlsnVC]prrnprqktXoYFTonrjtkqompuoqqprrunnnpsiDJUHXxstnrtpquoxlqnpsrtSB]norZFD@AABRqoqyrlooqoqjrVEMppZAXqomnorvrMEWcDLrnnrwnnqqsotqpjknonmkqopO@WFUlnqnnpmtornrnmqttpYEYhlrm[[Z\[YiltqlsppplqwqrjGEXpZD[qnqqllqXI?YnBDjqqsoptnstrsopoqjttuouosdHMC\oqtsljxsqqnomtkjvg^CVrqkrvooswrqtvtqtnmqsponsoiG=ZXB_olwntoWFG@\mYC]jmopposqnnpmmrlnqhsqnmmoJB?ZpvqrpkqqmroltlmmqsZF]qqmqopmoqrpunrnnqsnqmutlqpe>A_>UrqnnseB@XBYm`BSopqmonwmprsspopprqmsrwpn_GFZnqnrmtotpmkrqppttp_>YmooolqorkunonnrurpunpnorpqqcAFAYqpqsdBBUaFWpoDKnlnqntsuuspnkorkntokmkmsl?BZpsuqnopwi[XX\T[YY[ZB]nipxopmnmntronngrntpplnwnoqnVCCVxnkoEBU[WD[]`JDcnkpmltnhpvmqmntornuosrloUD[utpqnjqsWC?BBD?BFAAFXqpspnvpqonqmnqiopmklporpxyoonQAUmpr\FDEADBECE>@[qvssqnkppvmqnrlspnoppnnomVnutorvjlnmZYZWUY]ZZV[mqounprormqqqkstuqqpqstnntqttoo[nqnnjX\]\YXZX\\ZmpojsrunsjnnlhojtqvnnrrrwjslpnrqpsqskpolosuosnqouljookqvsmsoqvrrnosnrrpmopxnsqprqovoqtloqsnnslpnqmoniooqottnomrrmolnrkniprtrnlsoopplntnotqqmsosoorrypqpsmlpppqoqsooqqlrrlkovqspnnlmnuqlqnlnlnpuorsmnquooshjqsnqrmvmpmpqkrvmuxnrnsunnpkmmrqnrpsqnlommmpipumqkqtnktppnpurotqunrtjvppksmqpuuqrntlrrpopomsqojpoqnotornpnonuqjimttmqnrjnrmtltostonrmqlrrptnnqnklrqrjlnlomnpsvrtpnhnjnnrntmontlqpkmqponrktloqmqtmksrpjrqokosllnqoposntlqjpprrvolupmsorommpsqmplpjplosupstupsmsrspmorlspolonnrpsoqrjnsojnornnjqppoopjrpqqotiqprptssqtwplnqtmumpimpqnmokomqqrpmqsxprsuqpooloqlrjpstrqsqrtnnpqmrophpmjrrqsmktnonrjrrnkqloronnmtptnlouoroqxoilonnsjqkopprprqnrkssqhqnntounroljsttkpqkvmonolproipmsttmkkkolnnnmtnolqknpiqpmtrsmtmpjpropptsnmmptmqlkmpsnmornjotnotqkrpqpnpoqpoqlnmnpoqoqlousqprlgokqploliqtrqnqmkpqnqllooP5 96 64 255
rolnmnqmqrqsgmkqsmlpqvpmolpssoonqmnloptntsnoonphpllmmpqsqmmqmqtjqooopmjmlqnovrotonqmqqqonpqiokrqtsmkqorhpplmnqpioqnyptorsljptvqnnrkolpnntqtsqpsnoonrrkrtprqjtoqottpnrquooisorummlvroplplqwtnqqnsqmuwrmmnoouumsjoqrsntlqqmmnrsujqrompsmqrpqqmosqkonqonmporllqpnolqqisqspomppmssjjonpporpslhvrqolpponvuqrrpkrqsmomqpnipvumogomtkpvjunmmqqqtoqkplnporoqsnrsqptnqnkopgwpoqtmrlnoopmprkpornqwponokpuppswnmrosvumupnjoppmnoqlunlwunorpjlowqqorppolqvsoqvwqoumsnvpqomttwnlskyspoqqtrqpqpqplotnpxtqqrpnmmsopqusoqvwqqotkskpqqmnlsljkokomonivqwtsontsrnqplmmrnsorjunsqpusrjkoorqqlrprnrnsmpmpmppnpjqumurproonpopqlqormqsrnrnqlooksrsopqvqmorpprsprprknlqmsrpqpoqulnvrtlypomooorptnrtmsqpnrnplkntosmpruoplprpmplrmY^_YWYXVWZ^mrmllUmjpoovrnmqnsupmW]^V[XlkkhZmrpjnnopijwospnTjmrmiXiqnvqrwkoqsonorutqqrkrqtnoqqspZIB=@ADCFBCBWpopXFXosoprsroqquroY?GCDGEXrpPDWqmoqsruuuoosqLCWpnm[AOltrtqttukounpwotpmqpuqrmnmmmqoKDU[^]YS^]EYjvo[@[oqssoonpqrrkoh\Y[\T@]pSBEdnqlkuppmltlqVKFelsnhMHStmpxnsuporoqpnoppoqqsrpqvjssqeFC[nitskXEVqpq[HYqqlorpkvonqnmprpwoX>aZEEIntppnpmppptr[@FOlsrpofH?\qlqxqrnpptsrnpontorkjmmourpkobDE]onprY>YrmmZDZoulppntltmuqtqorlm_EYBICSowlplrlmpkt_DAF_ospkmlaDCcpsolnxlsooqqprprpopoqpiloomqw\ADesrnXDZnprWDZorpiloprgqssmominjZ?C?PD[hnupukmoqvaGHEIpsnqpsopYE?gqrpopoqsoqppqomnqsqmsquqkrouuV<KltsZFYqqnWBStumslitvnnppnpqntr]C?TH@jprsltmrnmlI@RAVrpqopntnnQCDoqmorstwsplsrnlrpoorsnrqjmrrntNBVsl[>]qst^@Msrunjnqqquqlrmlnnj[BNmDMqqrpvqtsrjQANFEgtomppsqqstRDLpupsqssntoskpjtqpqsunyoopknlmCCgnkXA\rptZ@GZtoknssmqrnjmsorroW@W\IStkwyomspl[BLYDQsnookormtqojKBPowppqmomopoplnsurwnuqppixnp]ELnus^AYnmn[FD?[qsolmrmttqilqovodI^T@dmnnsrpqrYIGdKAhrvorlnqpnotpdBAZmkqumstmrsqrsqposposqsprnlSCcqvqZBVqsr[@XEFdrolnqkpqoputojmYFZADnlmsrootcFD`ZBJrooqqptpkjmromcA?hpupnmoonopopmksnpounpqorcBGlspmUEUotnY=XVEGdqmmutrkrpmrnpq]E^FSnsoqljpiEA^rPDXrmoqpmoroqpmlpkXAFeuoopomtnsnqnoquqrrmnoolT@WspqtZ@Tkqm]F\jQDLkorllqllnssttmU<W@^morpsriMDWxg@BXS\[luqrg\mmmpptsWCElkoooqrwqolsnprkpsrqoqoEGllnotZIatmnYEF^nNBOurruvglqornqsYGHEnqnqqpoXDSpsW?HEE@>Wqqp[@Mkorqso[EEXmstpprslqirnjmskomrrn\DNkklorUG[puoWADDIbLBSolunrlvqsnmp[BEIqvqssmopWorsp\Z\TBCmtspfKDSpplbK@IPjppwonpiixkstnkqqnpspuGCepqprt_=Ztom[A[IDFQFEapqvnnsplskt`@<VorplqomppqrlktnZ?DgtplsrhCGXmPCBJYnprmpknqlwnqpmmmqnkpoldBPnptqspYEWlrtVA]q^AADGD`lksnujqlnrXBFaquqnmsoqnonvprb?Fdoqpnlpo\AFEBD]onmnxnrpvuoopqntnspqprorNC]sptptpZGVtrwTAWtojT?E?@ftomlmtmppZGCinqoqmolognjrrfDE]psqoprnl`DFCUprpsonmnkquljrprpjjvmqqopg@Coopppoo^=bppn^H`trtl`LEAIkqvntmqro]BPmrtpumpokmptrkHERpponpnrkUCGKHKjvstpwvpnssuqhtqumknopoioWBXmrskmspUHYrprYEUrqqrntZE?[qmpkktut[CXnssmlxsnkqpouZCMsmtpnrrpWFECHFFVnvnqlnsosmpolmqrontpononiXjokovknrh\posolWfpntnnnxn[ookppspnhm[nnvpmlppusojtmlYonnorojsrq[VWW[Wntqmsnnojuqpnlqnsorppqhsmnpsrrtnsoqmplqljqpllsvqqtqriookmqlqoqlnqornsrqtppqmskpnprnsppppovlkllpmrpsmlvpornilnsrtlsorkunsmrmppuppsooqmtrstqnppnqspoivmrqpntnloolqiprppkvstqtrppotpnqouompqoprnqypopnqqsmsoqprqnustqmporpnrlmlowoprrkpqqqpsmoqtkppputpplmqtmmkmqlqrprlsmoptsnqlooquoopnnrnqqomormsrssruqqrmrrqrktmqmloujlrmnovluopxnqnwoouupmpsootqmrnlmlnppmrsppsnoqkmnpjrmqjqtnouonspqskprsovlsprpnlptnpmrsqmvkppomptkopuoorjvwtqirotmrotornpnpjqoujswnjnpnssqsnqqtmlmpnopptljqnwooktsunpqunnqkprurqopqiipsnloltruuoklnqpjqpuqgnortnqpmntjkrkpwootnrqpmouppmtluosonrtnoqqpismnlsnmnmxpssmutuqmlqvpqptrolqmnnsqqsslpurprlmonrluloqrrqllsoslrrmqqomvrlppmppolnqmqovmnirmomtsmprnpprrprnrrmqrsormlurpsnnprurpumrrhpnmnqpkhjqsoonpk]ptmjvstqsrooqnjYXXY\[jmsrj[ktrhXnrssrromnkutpopqnlqiZhmxqqurpnn]moopunloptnhttrvrmnsrrnhtpjprsYB\tpupptrpntsksYFEEBDC]oorRA^or\?QolqoprrrsirkoqkorpWC]nmsrnqpsXDYrpnqtpnmpunpnwqpuoqqspoppqmps]H\prypospsjpnumg?@ZZZbqtloXEYoriLFWjturmmompsqnlqrtpYDVrpmnxpkpcBNrrrtptplmulpklrnppooqpokrsoqqVGXrllrprqorsskqsS:^pospqrmYEWqsvdEDbjrssqpojloolpqqvZC[ukkkplqppGIinpuimrlntknpssposqnsmrtqlpnqYCXurknmqmtqrxorr^JOoqlkplsWBUnqtqaBCeqqlrpnvnopoqlop[B\wnlpljskpOD_tkntmlnnrmqpqromntqnowruplmp^EZwunpomrsqjqomvqMAknrjrupWDTpworq]@IdoompjmsrmmqpnnWCVnoqqtvqqn\?PnrurrqmlpgjnnsprsqlpmnolY\]\YEZnoqsounpkpqoolr^GOmommulUEZnptqspUDInnqrwpounpqmko[CZursujqtkji@Imorqrlnmsmpmsvmsqmpsnpp]GCHD;>ZpotpnqlosmomksmiA?kpvrpxZBaqopqrqqRC\mtwnrluutmkmm\E\skrqonospnLDfpmqlvowtsltrroqwplkooqlDDXWW@YspumopsosponrpkoN=WgojplaB[womsrlRBLgrposnitrokopn[IUnlqoktpvrqWIYsporsrrmonrrkmqpqsqqltkSAYt]EYptprppqqoprhmqmqg@ImqsmqY>Ztqnnn\F=fookopqvrppropkXB[lnrssmmorseEInlooqqsknrtmmnrmrjpsoxl_>Kr\A\qqoupupmppmnltrrqKAcsjip]A^qsrodB>[qsnosrrwqnnoonrYBXosmoonpqsqkIBpqttqqsrqsssqmvplkqsqhunJEcW?[ojplsnmmttnvrkprr\DOtnoqXDXmmmfEAdupnurukptvspkspuTEUonoprqyppomMIblusqnpprpsssnnpthmtojnpYARYBXpokllossmjtppkshmpD?fqqk^C\WVWKC[rqolqmsorooik`htvZD[qmpnqoklkYlZAWjqrnnjlolpkklpppvrkokurk@?TE^psvskmrmnvnpstospnVFVqpw[DIBIDIQuxqmslrponqrm_>Qto\EXsnpmoplpMBWgEIqntklqvqqsnoqrnpmmprrspmOE[BYpqkpqpmlqqmtsootpnWAYtnnn\[V]XTitqqmolusqptqoqE@WjYG[irustoqZAD]mKCkonponqrmitsvmptkunqqoqqdCLBWtsokmotnqnqkmmouroVDYurnmkqnrsmqllqmjmnqnnqorqgI@Y]F^pvkrpnTDGB_pRAZpoluptppnsipnlvsllppmtmtQ=>YulnsknkrpponovopspYF\oomolrqmtrsmpunmsottpnnqole;EXBWruspw`CEVCUp[HUnrkmqrqtpmolsprqopotrsko_AEVqpynlvsorpwqpnjrpoVCYmrmonpvluqnlppprpqsprrtnrnq_EIHXqprmdGAYUA[olD=lpohmvonomspwqpmqqsqhrrnjDA]urjqsmqjj[XZW[UWWZVE]osqoqkinmjrnonvpusmvpsslrnirWACYqprpK@QUYG_XYLBcnnnjvlpnpplqmrqmsntpqrqlWA[ntsotsqsb@F>CACCLCBCXkloupmvkmoosoirqmvvqjrmookurjO<\ouv^C@=AA<BCCHGYqnnqplotoooptlomksmopiqrtZpqrtnnkpqhXW\_\ZZV\\YiopptunpqptlssrppuqlookktpnsrrmUlpmsl\[Z[ZXZ_[_[jqqlrnmtrqolnpqtlksrlqlpvvprulvnopvpspsmoolssonqwnoqqtrwnmplpltkpnooprjolmrsipkosnjirunqmmnornsqssttrpspqpsoplqrqtorlitqoplppnppmsnpulkqrnprnomnlptqonslpnmpopvrsqqrtmmpnqroomnrlmoolntnlpptqntlnnorqpnlqoolspprqqnppomstqlplvmspuoronjpvnuuotooroopsoimsqpsstlmllmkupkmnmstouptpqpspnqntmlnpqorovnsrpjtquonvppohkookqtqrnnpolnlkrqvklqhnmqosjsnplmnpjqllsopmluollutnomoqvinvqqoprpumrmosrssqqrpqxunrqpkntnpkqurromhormoqkuqqrrpmntplpjqqmitmsqirsmolrkmrsnwrspnqupspqotpqtloopoqnptorlpoqvnonljqoosmqnpkommlvuuttmmvrpolnskppqsxpqmmjpvnonmqspmroqlnspqormptoopusunqtpnroqoosusplnonmrrsttslqnpoosqumplrnmtrslnlsmpksqonrropnykspokpmkoxmslssoswrurlpmqvmoqmlonroousqoqqosurgoqsmspkporopupnopopsonunrrnqlttmosorsjknolqktnqoiuomrsrlosppnsnosookpnnmonlopqjoknsonotopqljsomoossunlrkuoosnrqvnomomoolsmuwpkpP5 96 64 255
mpprpyroqjrpjopnmlnslmqmosqrruqnoqvqmlnprmqotnqspoqormimpmpqrkvrpoulmmqsqqqnpnmrqomslosqrlsmrsyqmlolossrnkmpqpqlmoqtrttqqtkqpsmmsrusssmlrmonnutwosoqsmqrnnkqsoootupqokopppqrnnnkrlppolqrmoqnoopprqotptxlsmhkpokptinrqqunjonsutluugkonsopkqqqimoqroqrwqnrqiqoujvnurpsrstrqrlnmspqqppuuhoqomqnqppprppopmtqoousqqqmxowolsmkvsvospjnsrntprnrowhsnnqpslsppvmprtotomssmnmquqooimnourolqoloqnmloqoonrtpmtnlssyrnnqrnornqowllooosqrrnnrqoovronuqpoqnxuonnuqksruwppnspmusmmqrkiqtppksoptmqrprmmnpimlmqkrstqosjssmpmlnploolqntspptqttsukrpoounllilqmmsrtpkroqmqstoprsotqnutnrnqrwtplpqnrrorqjqqpprqpjsrsqqsoqmqsttjoposptoppruqmxmqnqpvrppsqslrqtolmmqjpkkrspjjoqkpsostptqkmtmmooisposmoqosslsroolorlpvpupmlqnossp^\\]Z`[XWZ[ogqim\jsqtlqqinnommpm\W[V^]lppl`qooponoshpspqro_mromk]lropuukvoprnqutmopmrtknrnmpsrkXDEF@F=B=IAAYnps[BZlmosltoprkmliWBEFDDAXnoOC[ooqtqnorqvtspPCWnpr[CNnpjooorippqtnrrsxpqwqlsolqnrpmHDWV_YZZZUC^qqlVC]onomnosmntmltk^W_V`BXrTEEdnqlqvsonmspmZCEhquqmHIToptsroimosqjopqromnrssurmopnpgDG[isqpgU<\rmqUFXppuittotlqppqqooqoZC[X>?Amqpooumpspsp^ADNkpqmndFB[njpprtlppkxolpsrrprplmpgrpjum]HFbqpoo[EZssrXJ[mmornnnqmnnormlstw_A]I??Rkiqtoltwqnu^DEE\ptpkonaFAemqnmqqsumogxnpqtnostqjrnrnqpr[>@hrvrWAVoom[BZmovoqrlllrokplrnqo`@HFSC_kqpmpqjnntgABGHrtqrpsinUBDiolusspnjqmrlquqsonsnropnlqmonSIKipp_@_rmsX=[omnppsssqqpnspoqpiZBEXIGnqprnlomqtkBDVEYtkpmqrqqpPHNgmorsmlnnmoykqqourllpoqrlloqjpMEWno\AVlnmYENtqoopsktosrktrsmtn\EPfEKolrootnyupI?RDKmornnqwmmnnLFMsnqopnlqpnoqmnoqkqkmrrtroloqo==crnZDUpntXCCTjlstyrmlmnnkssollYEW[FWoorrskqpqV@JZCPppwrponpnnsjO?Smopttlirsupvqqopmqnopqoqmqs_BOksp_B]tmsV;IE^ppsmqspmrqlomoto\FYPAbkumsqpsqZFHdDBfmknuptnmjsqoiGEYmmronmornosppspnpppnorrplpPAfsqmXA[prm\FYDFfrpmqptnksotltvqW@VEClorquoom`A@a_CQopqunjssrroqmnhCBdnprljomosnklqyqgnjmtvrqrcILmoqm[B]lrnWBU_FBfmolqqnopqoomqtTF]GOlqlsqmreDE\lOB`wokmnmnukrprtqnWEGglqirooqklnmmtnrrsqprqlpMAYpulmYBVlqmZD\pVBGmrxtrmrroponprVFXAXnpnpqpcGEPte@EYXVYnqspkTlmmmrrnTEHinrtjsqqmpmooqpsmmkponjKBmprqo]EXqnrUIB_pQDStnoqptntsroorZJN>bmpolppWCJpjZ>@C>?@]jnnTAKtswpnq[FBTjrlpokqrrvnnlkvspmspp\BVolnkmV;[rus`>@?KbFAQunvtrnsmknnvZDCHoomoolrjVjqooU]ZSFIfoonjNCVoppfNGCNmnnnmmnqloiqrnqnqypokjJBbpqqrjZ>Tqon[<]MCIWG@^upkrnqnrouq]E@Qkmmknnnpqoomlor\DGgpqlprdADajR@CHaqkoksroqprqnrlpsssnlsofCPpppsqu\CYnmuZDZmZAHJ?Capsnpmupppl]>DdqvkpokpsmmnqtpeDCfupqulpm^@DF@G]nmqntuqrtkopopttsrquoirsRB`qtoornZEXnpu^AUsplPEGC@kqpnokmspi[ACfmtrnosnspjtoneFHYosporussePDCUepsqqjpoopnqqqpnpjnrpotmrdFBnqlwnqu\AZnon^D^pkrw_MF?Hrpppopqou]?QpqipqqnnqqsprgJESstsmosqjQBCOFKqprssovqqinmmnplloskskvwn[C[porwons[AYopuXEZpqrqpu_FAWqrukplypWC[mqlpvonmsmoomYCRqjnqntnp^EEAC@EZpornqvqproonopmqqqnkspopj]mrpqqolvo`mqnrhYktskrotpnYlruksqoopoSkqqstvjtrynnsrjYmmourpqrnoZXX^\Wlmprrnmpnqrrmqqqosrmioqtmrxppoqpnrlomplpolppjsvlrmnnrqpnnmtpppqtnmqkllpropnsrpqtrsnvqnsgsqopmsomumpjlooosonulmlqonwoqhquqtmqolpqqnosmmqponpnpnnqrrrlvqpoptspoqonqmovrmrmoqmvlqrlottnrrpsnnmrqqmvokpnlqtvrsprnloormooqsupptnqjummsqrrpsqqrotopqqnorioouorpprsrsslrwtoovmonpprsjqpqmqnnopopwlstkmjqslnopnrqtrkrmpriosnlnwqsooppnqpqtijqrkproppqvpppupjpltpuqnppjooopprqnqqnkootsqonrtrvppomnqpqsnrqjqommornquposnlqnqostmropurslrtriopoopropjsnnmlrqqllklusrqoprmmonmppmnspqrnoqsuooopqqmtqitoqpqnpnpporpmromnntstjpsroqwnqonnmkrluoonsmnonnqtoumrnqosoqknokqprptrqvqsrrnlstrslntqplomoksoroqsoktlnvrmrmnoojppnqsprrnqppptqponqpomrqlqsmnptqooqpsouoltruoksrtmqmppostsprwpkinnqnsntmqpqlqqpojsqtqgosuopnplsmsponunoqkurpnnporlsjn\fsrpnpopoollqoiY[[X\Virsmm[lnql[hqsurnptpttqmpuslqslUltpunupqkmWonroqsoopmjqstwopkosrnppopkmuqYHUnostnlkoqrour[AFCBAH[qkr\GVrpXBUqusmmqoqqnqnorwrolX@UrqnrjrorU@]nlpplmjqsnqltopopnopqnpppopoqV@^nqtqoprsjrnsmjCC^UZ^pstpUB^oonJFSrqnonnlrmnqrnknst^=]oplkonqrg>KsljqvpqpnroonspoprqnqnmsqqrpiUISppnpptjnlnlolpNDYnusomprUBWlnukIA_ltronqvrotvsluqoXDXnmrqijommEEiltsmssonosmrropuotvqsrplkipmZAVsroojnponqqpvoaEPoousipq\EWrqnobB@bpnplolqnntomonsXARqspjrvnnmQDYqspprjrpqotnkrjltlmjmnnorotoZC[vqlswmujormolktMCgtsssmr_CYsmnpr]FDionkspuprqqonnk`A_tpprlnmnt[@UqnsmrshusnmnsqqlsmoqxtlhX`YVYCWslsqpnklmspqpnmZEVkoqrno[BZmovtqoUDJmqqqktkiosnqpoW?YsollnoipnlAFmrrplnljvqqmpojqmslsmpq[IEF=CEUmssrpmtmnsptrkqj?Hisnpsq]D[rmmtrhkNFZosqnpnqpwqvqoYBYrsrrspopykGCemmonvollromnskorsnsvsriAMZ\VFXmrnqrsrmqonpooqoQ=\pqikpZ?YmroxomU@KmonrrqokssquknRCWtpkplpqqtsVAXnnqhptlvlnstqnpnroqotkrMC[o\EXrntosqpoqnsmposmfGGjwrnm]E[tqgqmYAEdsrloplnnopmool]>Urwpknnpupo`BHhortrqoptmqtoqqqotunlmjdHOoXE]uptsiprtlrxprtqppMA`toptXC]mpqna@@fqmmklpqsploopqm]@[omsqisoppplC@mntopomsnorrpplmnoormsoxGEeYBZnwvppwnmtsvlqqtnr^?SsqlrYA[ompf?FYlsiopjqqqmrpsktn]HWopusrqtoqqmNC`plrrmsplvmklonoonrpnmoqZGU[GWountoopprropplnrqmB>dvnoWGZUT^FF\umopnrlolnlrn\orpXBWimhuivirk]o[BWnmnmnrjnpuqlpooptrtrourmBCTHVlqsrutqoopvprprqqtQBXqppXAADC?DNrqlrqpnplnnrq^HTlr\I[rpnooqnnQD[dGNosjqtlltiqqpomnrrqntmkrnWC]DWnqptosnqkopqqtroro[DVnnlnZ[YSTVkqsmopqppqsuponQDOqXCXopomprlY?DZtFDmvtloppmoslmlnlkkpqrpmqneHGE[knpugqrorrroqmqloq^AXponlnmonvlrtqomoppknrvnoshE:[_>`nmmspo[GFE[mSB]svspnqposonqsrtoptqqoqmtSA@YnuhqpmqjrmppjpotrmXBTqhvtotootosskpoqtoomspkprm^CD]@Zsorntb>@XG\sVBUqknrsqpnmosonwqqpnnunoqta@?Voonlovtnnvtprmrrqt\ERmsrtqprppnqpqnmmrpsvmsutkrt[?FBUvsoncFAVV?WqlEGqnqltsoqmlpmomplrtqmnprniBH[kqotqntpkZW\RZZWVUVHXpuuqqkonqnqmjnprooqmnlntntnm[DAWoroqHEVW]D]WYP@_tunppurqrumuslponumjlqnrWA\ptstjsmnXEDDCGH>E=BC]oortsoqutqspqqpjrlrlqjnmuqqpqPAVurrWEJF?BAGACADWlrpqqqqrmrlkrnmqqnrkwpomeZonjrsqllmp\UZZ]ZVY\YZgpotirmtjoonspjsmotultmqnptoorjTposnrZYVZX[V[\Z]kooqqqonosuqoqrrnnlnqpnqummussttovoiqnlkmlqsquqpolmrrlrqnolmxpuqlsnqqqokroqsutnqmpsuokqtmkrrnrqqonnqvornsrpnlonrnrpxpmopmnnmmmppmpplulotpstojpsnmptprrnprqkxosnsoonrjtkqompuoqqprrunnnpsoqwluoxstnrtpquoxlqnpsrtlotnorqsqmnnosqoqyrlooqoqjrmrnppqnoqomnorvrnrnmqqrnnrwnnqqsotqpjknonmkqopmmmsklnqnnpmtornrnmqttporohlrqrqqsqpmltqlsppplqwqrnnrspqqrqnqqllqsvlonjqpqqsoptnstrsopoqjttuouosoutproqtsljxsqqnomtkjvgtplrqkrvooswrqtvtqtnmqsponsorrjonouolwntolsrmrmvpqjmopposqnnpmmrlnqhsqnmmololppvqrpkqqmroltlmmqsqstqqmqopmoqrpunrnnqsnqmutlqpsknukkrqnnssomoopmqopopqmonwmprsspopprqmsrwpnrtsqnqnrmtotpmkrqppttpukomooolqorkunonnrurpunpnorpqqxnqnpqpqsmmojwsmptqwnlnqntsuuspnkorkntokmkmsmkoopsuqnopwmrnosjroprposnipxopmnmntronngrntpplnwnoqnqppkxnksloprmqqtwnqonkpmltnhpvmqmntornuosrlonqrutpqnjqsnplooqlP5 96 64 255
mqnqkomsoovlqvmpprprqpprnpttmoprqpqqsnropnmnqurnoomppornnqjrujtuloorsqmslmmnnmrsnolumvopnqqtmopnlprlmolopqsmqprppnvutlnuqqmopmqtpounnqrsoqtnrlrjqptjoooppkpssqnkllsormpronhuvrlrmmjnppnqplmlrmurpurlrnosqlotmnrhopnomquytlorqvpomsmpsstpqmpmqssosoourkqrpppstopuqkwvnpnjonpmrmppoqnrqlloskppntnkpppmnnpnmsuknqsqqpllvonmssmomqsvrlqqsoqqslrjvqotnspmqnltmsovsqqptolpoqmpklqppsnuhrnromlmsirsqohmpsnploorsurolpnostsvopnnlonmkpnmqskrooqspprtslqmnqnsjsqnpsqqmhkknsqqripqoiljlqrqoqosqqonumlllsomopwqrutnrrupjiinqqqlppmnnoquluqonkvnspthoqoootsqnlooosornpopvlopnronnnoovplqpojiwjupsnsorooosrppqsppqrkptppopnpnrppppsmrtnqoqpnokprmvsmqnpnpsnktnnsmkoqnpqxrlonmnnsunrrssqqmnmooqmiwmrrqotopnlklprprnqqpYW^Y^YZSXZ[mslliWlmtnnvpqoussroh^WXVXZgujoYououtktosonsmuo_ejpogVjluusrlmtqptrspolrplqmqppnkrop[?EDDEEBCADEXoqrYEYpoklqrnmrrrrlYAHCDEAWqsSEUuoqlponqnunslLG^rlu[FRonprprvqoironoqrqkmoqnmvrmnrrpLD[Y]ZW^YYHXvvoWG[oopqwqnumoqroqT^V\^A_qSCFcvnqopqlnpvmsUBFdpmvpGDUsppqnoosrmqspktmrsrppujwonmoneEFYmmmnpXAVoroWEVotrilrostqotjmnooqYFZ_EEFmnyortnlnpjs^H?QspplrhEEbrpqmqxqwotqqlivprrisqmnmmtloocBF^prlp\FXnkq[C]qpsnpsyrrirusqvopr\D[AAEOjnmpmpjoqnoaCF=dsrounuc?GainrprnqpnnojssntrmlqnsosisrnoVGDjpsrZFWonm\HXomirrspmmnnrimnjql\?DFRI[omnpqjrtrpeE@CFpqxprmtt]CEnolnormnmuqnoprjrqnpopopnpmmmrTBHilnW<[plu[EanopqtqotpootnpossrZCCWFAmtlonporrtkFDX@\mqmrqqsqnM?KlmqmksomkopomprmoosorrsjlqrqqoOEYmtWCVnno\DOomklrtlolqklqssoppTDIgAGutssquhppnLGREGnqkourhnionQCLntqqppmrmotqplknrnkpustrpmltqIGhlr[@XsppXDBUkmqnorrlpqnrsrkntXBU\DSmvuonvssvUFDVASqosromtmsppnFBUnpnkqqjppopnmmslplotqproqrs\BLlpn^G\nqt[AFE_rmmrtxmrpopnqmlnW?YPBaltnlqrnpX?MnLAfnmprqpnjpsmiaEC\pmoqqtkonoplwrnuorqorsjpjtKFdspuWAYsrnYE[B@dtmlsrqnopwjmnnrWE\CEmilrjosn_EEab@Nmnmtlrnpvopnuj`HDcqmsusmqqmtosnnosqntnmknthGDsornZAasms\B[YDFetooxlmunypkttu]FXDStpmrlnrhB>`qT@avgppooptmjngmojYCFfimusrrntvppmpnprqqnpqsmQBVrpwmVAWppq\D]uQELmsnkyomqiqrrprYAUD\wloustjLCSteDASW[^htoqo\instoqmS@LpjpnpolnoupqnoqnoqrtpqiCDlqpppT@Ykrp_@BXpWFMroqlrospmkjnmVCKEernsqlmYDRrq[?ABC>HZvqpXCOjlnknp`CC]smspplpqqmsmrnnwtqpuqWDQsroruUCWmtlZGAEKfLCVlotpqrlppumpXAEMovooprtkVjotqZX]R?HppmmgBDVqppdQ>?SomrlspupptsswpnoqoqpqqEDhrswop^BUpjmXAYNF@[@C]pumqnwlqsurXEFSwqomonrstpmrmmn\>HihrposaFEYkYCBOaqmpptoournrllmuhptqupubEOqkltpwU@Zlin]E_mWJEFD?cohonmkqqsn[DE^srptirwtsvjpjs^?B^qqqlsqq_@GBAC[qnoqrpslwpqjpoprhpkrrqnrM@ahtutpo[AZnqpY=VsosSGB@Eholnrnmmpl\A@mrumrljmrnqnqpcFA^sqsqorpmcLFCVhqomstmqvooqspononouuqonqdBCsksrpon\D\sqqYDWponq`IDCJlmpnotpom]BGnsnqqjumosqpshKHPmkunrnomVIDJGEolnoorooptmrrpnoprnonlkqiXAToojmlmtXH\uomZCVumpsqp^G?XnqokmqkoUDVjqsnstnpkquto\FNnqumokiuZACD@BFXngortluosrrtromqsorprqnrfRmrspsnqon]noong]lqpwpsrmiZhqkmolmmspWkpoooontppononk]jnqrnospomYU[XVViromqopopqnoprssnoqkmmtqqmpsrsmrmroqkimptttlurjossrqprpkoonqsupsjqponktnsmsojoopnpnsqyuqhrxpqtsspntropvmqjqrtqotorojsrsulqlooqtpmpprpyroqjrpjopnmlnslmqmosqrruqnoqvqmlnprmqotnqspoqormimpmpqrkvrpoulmmqsqqqnpnmrqomslosqrlsmrsyqmlolossrnkmpqpqlmoqtrttqqtkqpsmmsrusssmlrmonnutwosoqsmqrnnkqsoootupqokopppqrnnnkrlppolqrmoqnoopprqotptxlsmhkpokptinrqqunjonsutluugkonsopkqqqimoqroqrwqnrqiqoujvnurpsrstrqrlnmspqqppuuhoqomqnqppprppopmtqoousqqqmxowolsmkvsvospjnsrntprnrowhsnnqpslsppvmprtotomssmnmquqooimnourolqoloqnmloqoonrtpmtnlssyrnnqrnornqowllooosqrrnnrqoovronuqpoqnxuonnuqksruwppnspmusmmqrkiqtppksoptmqrprmmnpimlmqkrstqosjssmpmlnploolqntspptqttsukrpoounllilqmmsrtpkroqmqstoprsotqnutnrnqrwtplpqnrrorqjqqpprqpjsrsmZooqmqsttjoposppXZY[_ZixmqjZlvrlYoqslrqtolmmqjpkkrspfSkqkpsostppZgmtmmooisposmoqosslsroolorlpvp^CVlqnossturstpwZBACEF:ZiqsWFZtlZDHnnommpqsmrmttppppw^BXponoshpsYD[svqromotpropuukvoprnqutmopmrtVA]nmpsrkoqrsmsjf=JWWZWlsro\?XoshMBUrkmlinorsqqnonopp\BYqtqnorqvhFLqpnnprrponpjooorippqtnrrsxpqwZ?\olqnrpqoqrmuppPDXpsqqlkp[BWomnfH@YtmltoumvmvomrorrYAZlqvsonmspAHkrqquqqovooptsroimosqjopqromn\F]urmopnppotpisqa:JisrmqlsYCZuittaG?cppqqooqoqprmklmVDYooumpspspVA`okpqmnmqopnjpprtlppkxolpsrrp\CVmpgrpjumkuspqpoHDgpssrnw[@Wornnn\@CeormlstwunsvlloU<[toltwqnul]EUkptpkonosnsmqnmqqsumogxjY[]WXF]qjrnrnqprpkkqrv\@PloomqoY@XvoqrllQEHgplrnqovmssppsTDYmpqjnntpliGGrtqrpsinjoorolusspnjqmrUDHDFBA\nropnlqmonnvrmpjH@ormsoj]BXnppsssqPCWspoqpiporsqttZC[nlomqtoiqtMBjkpmqrqqpkuukmorsmlnnmop>EZX^EUlpoqrlloqjpnrnnoTAVlnmprXGZoopsktTFKgtrsmtnsrqprpoUEXotnyupjlsq]FZrnnqwmmnnmsnsnqopnlqpnoP@[o[>[kmrrtroloqpijlrnfDEpntopZBTlstyrX?BenkssollprnpsroXE[skqpqqmqpp`CNwrponpnnsnvlnmopttlirsuaIOqXCVqnopqoqmqsropksptMEemsmh^E]ppsmcFC_rqlomotoqsnrnpk_@]qpsqossmkon@>kuptnmjsqorrrnmmronmornoLCe\CWpppnorrplprnusqmo[EOrmrsXD\trpdFC_nksotltvqnmmrpoo[D^oomnnmonpsoNDgnjssrroqmnvpornprljomosX>NZLZgnjmtvrqrnvsmoqmpnF?innoWG]VXWH?Vqnopqoomqtisn]mlqUFZmrnorqlpk\sZ>RnmnukrprtqnlrrplqirooqkfA@VGWrrsqprqlpknopulmpoT?Zmqq\CDBADEWtrmrroponprms\ALnpWCZpgnrktnmPCXbCMqspokpmmmrrnoromnrtjsqqmR@YB[psmmkponpxosprqosrXDXrlvi\Z[Z^]joqptntsroorpwoD?RpX?YpnpkpjqP@CUlEGdnnknltswpnqoqokjrlpokqrgIGAVkvspmspprotolnkmlh[E_swkmlopmnlunvtrnsmknnvpqpgDBXYBVrnmnqo^?HDXsS=[onnupqopptrtpkqnnnmmnqloGDEXqnqypokjqompqqrjpkSDXnqisqpvtrmsupkrnqnrouqsrmn]@@UAXnpqoo_?B[DZr_CTlprmlqvoomploqkoksroqprq[E?YsssnlsouprpppsqurpYAWupqpmnluulpopsnpmuppplskquqa>EBTpsmmeFG[]DZtpCEulpmlmqqmrqnmqntuqrtkopooHG^rquoirssk\[]XY[XZ[YAZuunlspqmrtpktqpnokmspirnpkmtWAB^nspfMBSW[HXX\LBfussstqprjpsqqjpoopnqqqpnW=WrpotmrmsWBD?JADHDABAXnsqspkrwmqslovpppopqourlupqipPDWnqq\CE>DEAFGF@B\qnnopssruprssovqqinmmnplhXokskvwnrppYY[`YW][WZXluorqpqrqpusqnnqrukplypnprmqlprXjmsmkXWYY]ZTWZX]jpurrnpmrqpornqvqproonopmqqqnkspopntqrpqqolvswqqnrlpotskrotpsppruksqoopsjoqqstvjtrynnsrnpqmourpqrnsqnournpmprrnmpnqrrmqqqosrmioqtmrxppoqpnrlomplpolppjsvlrmnnrqpnnmtpppqtnmqkllpropnsrpqtrsnvqnsgsqopmsomumpjlooosonulmlqonwoqhquqtmqolpqqnosmmqponpnpnnqrrrlvqpoptspoqonqmovrmrmoqmvlqrlottnrrpsnnmrqqmvokpnlqtvrsprnloormooqsupptnqjummsqrrpsqqrotopqqnorioouorpprsrsslrwtoovmonpprsjqpqmqnnopopwlstkmjqslnopnrqtrkrmpriosnlnwqsooppnqpqtijqrkproppqvpppupjpltpuqnppjooopprqnqqnkootsqonrtrvppomnqpqsnrqjqommornquposnlqnqostmropurslrtriopoopropjsnnmlrqqllklusrqoprmmonmppmnspqrnoqsuooopqqmtqitoqpqnpnpporpmromnntstjpsroqwnqonnmkrluoonsmnonnqtoumrnqosoqknokqprptrqvqsrrnlstrslntqplomoksoroqsoktlnvrmrmnoojppnqsprrnqppptqponqpomrqlqsmnptqooqpsouoltruoksrtmqmppostsprwpkinnqnsntmqpqlqqpojsqtqgosuo